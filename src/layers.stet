// The different maps, which paint the same terraces to show different things.
import extra/tui { Run }
import ./calendar { Calendar, Stage }
import ./game { Game }
import ./palette { Paint, Rgb, alarm, black, dust, faint, rgb, run, warning }
import ./pests
import ./river { Gauge }
import ./words

pub table Layer | title: Str {
  fields        | "Fields"
  water         | "Water"
  pests         | "Pests"
  calendars     | "Calendars"
  harvest       | "Harvest"
}

// What the map shows. A past year has its totals, and the current one has the month to be played.
pub data Lens { layer: Layer = :fields, past_year: Size? = none }

// The year that's on the map.
pub fn Lens.year(self, game: Game) -> Size { @past_year else game.past.size }

// How one village looks. The note is written on its lowest terrace.
pub data Tile { paint: Paint, note: Run }

const bare = "_"
const healthy = rgb(190, 215, 160)
const watered = rgb(105, 175, 220)

pub fn tile(game: Game, lens: Lens, village: Size, gauge: Gauge) -> Tile {
  year = lens.year(game)
  farm = game.year(year).farms[village]
  is_past = lens.past_year is not none
  match lens.layer {
    :fields => fields_tile(farm.plan.calendar.stage(game.month), gauge, farm.pests)
    :water if is_past => loss_tile(farm.crop.lost_to_thirst)
    :water => water_tile(gauge)
    :pests if is_past => loss_tile(farm.crop.lost_to_pests)
    :pests => noted(
      if farm.pests >= pests.serious { "*" } else { bare },
      healthy.toward(alarm, (farm.pests * 10).isqrt()),
      words.pest_level(farm.pests),
    )
    :calendars => {
      model = game.switched_to_copy(year, village).map(other => game.valley().villages[other].name)
      note = model.map(name => "={name}") else if farm.plan.reason is :persuaded { "★" } else { "" }
      noted(bare, palette.calendar_color(farm.plan.calendar), note)
    }
    :harvest => noted(bare, palette.harvest_color(farm.crop.harvested), "{farm.crop.harvested}")
  }
}

fn noted(mark: Str, ground: Rgb, note: Str) -> Tile {
  style = black.on(ground)
  Tile { paint: Paint { mark, ground, in_16_colors: style }, note: run(note, style) }
}

fn percent_missing(gauge: Gauge) -> Int {
  if gauge.stop.need == 0 { 0 } else { 100 * (gauge.stop.need - gauge.taken) / gauge.stop.need }
}

fn fields_tile(stage: Stage, gauge: Gauge, level: pests.Pests) -> Tile {
  paint = palette.stage_paint(stage)
  var warnings = List<Text>()
  if gauge.is_short() { warnings.push("dry") }
  if level >= pests.serious { warnings.push("**") }

  Tile {
    paint: Paint { ..paint, ground: paint.ground.toward(dust, percent_missing(gauge)) },
    note: run(warnings.join(" "), warning),
  }
}

fn water_tile(gauge: Gauge) -> Tile {
  if gauge.stop.need == 0 { return noted(bare, dust, "") }
  if not gauge.is_short() { return noted("≈", watered, "{gauge.taken}") }
  noted(" ", palette.gold.toward(alarm, percent_missing(gauge)), "{gauge.taken}/{gauge.stop.need}")
}

fn loss_tile(lost: Size) -> Tile {
  noted(bare, healthy.toward(alarm, (lost * 80).isqrt()), "{-lost}")
}

pub fn legend(lens: Lens) -> List<Run> {
  is_past = lens.past_year is not none
  key: List<Run> = match lens.layer {
    :fields => Stage.all.flat_map(stage => {
      paint = palette.stage_paint(stage)
      [run(paint.mark.repeat(2), paint.style()), run(" {stage.name}  ", faint)]
    }) + [run("**", warning), run(" pests", faint)]
    :water if is_past => [run("baskets a field lost to thirst", faint)]
    :water => [run("water taken this month / needed, if that's more", faint)]
    :pests if is_past => [run("baskets a field lost to pests", faint)]
    :pests => [run("100% is a plague, which eats 3 baskets in 10 each month", faint)]
    :calendars => Calendar.all.flat_map(calendar => [
      palette.badge(calendar),
      run("{calendar.title[1..]} ", faint),
    ]) + [run(" = switched to copy  ★ persuaded", faint)]
    :harvest => [
      run(if is_past { "baskets a field" } else { "baskets a field so far this year" }, faint),
    ]
  }

  [run("{lens.layer.title}  ", palette.strong)] + key
}
