// The game's colors and marks. Everything that has a color has a mark too, for plain terminals.
import colors { ColorSupport }
import extra/tui { Color, Run, Style }
import ./calendar { Calendar, Stage }

// Says which colors the terminal has. It's sent the nearest of those to each that's drawn.
pub port Colors {
  support() readonly -> ColorSupport
}

pub data TerminalColors { reported: ColorSupport }

pub TerminalColors is Colors {
  fn support(self) -> ColorSupport { @reported }
}

default Colors = TerminalColors { reported: :true_color }

pub data Rgb { red: Int, green: Int, blue: Int }

pub fn rgb(red: Int, green: Int, blue: Int) -> Rgb { Rgb { red, green, blue } }

// Returns the color that's this percentage of the way to another.
pub fn Rgb.toward(self, other: Rgb, percent: Int) -> Rgb {
  share = percent.clamp(0, 100)
  Rgb {
    red: @red + (other.red - @red) * share / 100,
    green: @green + (other.green - @green) * share / 100,
    blue: @blue + (other.blue - @blue) * share / 100,
  }
}

pub fn Rgb.color(self) -> Color { :rgb(u8(@red), u8(@green), u8(@blue)) }

pub fn Rgb.on(self, background: Rgb) -> Style {
  Style { color: @color(), background: background.color() }
}

pub const black = rgb(0, 0, 0)
pub const white = rgb(250, 246, 232)
pub const water = rgb(110, 200, 255)
pub const dust = rgb(150, 120, 85)
pub const gold = rgb(255, 208, 80)
pub const alarm = rgb(190, 40, 35)

// For what has gone wrong, whether in a village's fields, with a save or with the terminal's size.
pub const warning = white.on(alarm)

// Text outside the map uses the terminal's own colors, so that it suits a light theme too.
pub const plain = Style {}
pub const strong = Style { bold: true }
pub const faint = Style { dim: true }
pub const good = Style { color: :green, bold: true }
pub const bad = Style { color: :red, bold: true }

pub fn run(text: Str, style: Style = plain) -> Run { Run { text, style } }

pub fn width(runs: [Run]) -> Int { runs.sum(part => part.text.char_count()) }

// How a patch of terraces is painted. Its mark is a darker shade of its ground, but 16 colors have
// no such shades, so with those it has a style of its own.
pub data Paint { mark: Text, ground: Rgb, in_16_colors: Style }

pub fn Paint.style(self) -> Style {
  if Colors.support() is :ansi16 { @in_16_colors } else { @ground.toward(black, 45).on(@ground) }
}

const bright_green = Color.numbered(10)
const bright_yellow = Color.numbered(11)

// Some terminals show a bright background as a plain one, so no two stages differ just by that.
// Red is the warnings' background.
pub table stage_paint(stage: Stage) -> Paint {
  :flooded => Paint { mark: "≈", ground: rgb(105, 175, 220), in_16_colors: pair(:blue, :cyan) }
  :green   => Paint { mark: ",", ground: rgb(125, 205, 95), in_16_colors: pair(:black, bright_green) }
  :heading => Paint { mark: "\"", ground: rgb(170, 195, 60), in_16_colors: pair(:blue, :yellow) }
  :ripe    => Paint { mark: "¥", ground: rgb(240, 195, 65), in_16_colors: pair(:black, bright_yellow) }
  :fallow  => Paint { mark: ".", ground: rgb(140, 105, 72), in_16_colors: pair(:yellow, :black) }
}

fn pair(color: Color, background: Color) -> Style { Style { color, background } }

pub table calendar_color(calendar: Calendar) -> Rgb {
  :early   => rgb(130, 215, 150)
  :middle  => rgb(245, 205, 100)
  :late    => rgb(200, 160, 240)
  :rains   => rgb(120, 195, 245)
  :nonstop => rgb(250, 125, 110)
}

// This runs from red for a famine, through yellow, to green for two full crops.
pub fn harvest_color(baskets: Int) -> Rgb {
  middling = rgb(240, 210, 110)
  if baskets < 150 { return middling.toward(rgb(225, 85, 70), 150 - baskets) }
  middling.toward(rgb(90, 200, 110), (baskets - 150) * 2)
}

pub fn letter(calendar: Calendar) -> Text { calendar.title[..1] }

pub fn badge(calendar: Calendar) -> Run {
  run(letter(calendar), black.on(calendar_color(calendar)))
}

// A calendar's twelve months, as its terraces would look.
pub fn strip(calendar: Calendar) -> List<Run> {
  List.filled_by(12, month => {
    paint = stage_paint(calendar.stage(month))
    run(paint.mark, paint.style())
  })
}
