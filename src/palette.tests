// What can be seen with no colors, 16, 256 or more, once a terminal has rounded each color to one
// that it has. layers.tests tries every shade of the maps' scales.
import colors { ColorSupport }
import extra/tui { Color }
import server/scenarios { HostProcess }
import ./app { App }
import ./calendar { Stage }
import ./chapter { Chapter }
import ./game { Game }
import ./layers { Layer, Lens }
import ./machine { frame, on_machine, start, type_until }
import ./player { frame_after, playing, to_report }
import ./priest { finished, some_months }
import ./screens { Cell, as_shown, cells, hue, panel_column, shows, terrace_cells }

// Returns the screen as a terminal with these colors would show it.
fn seen(take app: App, support: ColorSupport, size: (Int, Int) = (80, 24)) -> List<List<Cell>> {
  as_shown(
    with Colors = TerminalColors { reported: support } { frame_after(edit app, "", size) },
    support,
  )
}

// Trees, rain, the sun and the mountain's edge needn't show.
fn hidden_marks(screen: [List<Cell>]) -> List<Cell> {
  screen.flat_map(
    row => row.filter(cell => not cell.is_visible() and not " ♣'☼▄".contains("{cell.mark}"))
  )
}

// Returns each map of a valley, in all of its months and years, and looking back at each year.
fn every_map(chapter: Chapter) -> List<App> {
  ended = finished(chapter)
  var apps = List<App>()
  for layer in Layer.all {
    for turn, game in some_months(chapter) {
      apps.push(App { game, selected: turn % game.valley().sites.size, lens: Lens { layer } })
    }

    if layer is :fields { continue }
    for past_year in 0..ended.past.size {
      apps.push(App { game: ended, selected: 1, lens: Lens { layer, past_year } })
    }
  }

  apps
}

test "every terrace, name, letter, note and stream can be seen on every map, in any colors" {
  set_time_limit(120s)
  support = each(ColorSupport.ansi16, ColorSupport.ansi256, ColorSupport.true_color)
  for app in every_map(each(Chapter.all)) {
    screen = seen(app, support)
    expect hidden_marks(screen) == []

    // A terrace with no mark has only its ground to show it against the hillside.
    hillside = screen[20][panel_column - 2]
    for village in 0..app.game.current.farms.size {
      edge = terrace_cells(screen, app.game, village)[0]
      if edge.mark == ' ' {
        expect hue(edge.style.background) != hue(hillside.style.background)
      }
    }
  }
}

test "every mark can be seen on the other pages, and on a large screen, in any colors" {
  support = each(ColorSupport.ansi16, ColorSupport.ansi256, ColorSupport.true_color)
  size = each((80, 24), (200, 60))
  var app = playing(each(Chapter.all))
  for keys in ["g", "\r\tp", "3", "w", "f", "\r{to_report}", "h", "\r   "] {
    _ = frame_after(edit app, keys)
    expect hidden_marks(seen(app, support, size)) == []
  }
}

test "with 16 colors, no two stages share their colors, and none has the warnings' background" {
  var stages = Map<(Color, Color), Stage>()
  for game in some_months(each(Chapter.all)) {
    screen = seen(App { game, selected: 1 }, :ansi16)
    pests = screen[22].first_where(cell => cell.mark == '*') else panic("there's no legend")
    for cell in screen.join([]).filter(cell => cell.style.background is not :usual) {
      stage = Stage.all.first_where(stage => stage_paint(stage).mark == "{cell.mark}") else continue
      (color, background) = (hue(cell.style.color), hue(cell.style.background))
      expect background != hue(pests.style.background)
      expect stages.get_or_insert((color, background), stage) == stage
    }
  }

  expect Stage.all.all(stage => stages.values().has(stage))
}

const stage_marks: [Char; 5] = ['≈', ',', '"', '¥', '.']

// Returns a terrace in the Petanu, in the colors that the terminal was sent.
fn terrace_of(game: HostProcess, name: Str) -> List<Cell> {
  petanu = Game.new(:petanu)
  terrace_cells(cells(frame(game)), petanu, petanu.valley().village_named(name))
}

test "with 16 colors, the marks can be seen in the picture, on the map and in the legend"
    with scenarios {
  on_machine(settings: [each("TERM=xterm", "TERM=linux")], () => {
    game = start()
    type_until(game, "", "Valley 1 of 3")
    picture = cells(frame(game))[13..].join([])
    expect stage_marks.all(mark => shows(picture, mark))

    type_until(game, "\r ", "February")
    for name in ["Sebatu", "Pejeng", "Mas", "Bedulu"] { expect shows(terrace_of(game, name), ',') }
    for name in ["Kedisan", "Pujung"] { expect shows(terrace_of(game, name), '.') }
    legend = cells(frame(game))[22]
    expect stage_marks.all(mark => shows(legend, mark))
  })
}

test "with 16 colors, a warning stands out from fallow fields, and pests can be seen"
    with scenarios {
  on_machine(settings: [each("TERM=xterm", "TERM=linux")], () => {
    game = start()
    type_until(game, "\r    ", "May, year 1")
    for name in ["Sebatu", "Bedulu"] {
      terrace = terrace_of(game, name)
      (field, pests) = (terrace[0], terrace[4])
      expect (field.mark, pests.mark) == ('.', '*')
      expect hue(field.style.background) != hue(pests.style.background)
    }

    type_until(game, "mm", "100% is a plague")
    expect "*24%".char_list().all(mark => shows(terrace_of(game, "Sebatu"), mark))
    expect "_10%".char_list().all(mark => shows(terrace_of(game, "Petulu"), mark))
  })
}

test "with no colors, the Water map shows a shortage by blank terraces" with scenarios {
  on_machine(settings: ["NO_COLOR=1"], () => {
    game = start()
    type_until(game, "\rm", "water taken this month")
    for (name, marks) in [
      ("Pejeng", "  45/48  "),
      ("Bedulu", "  0/48   "),
      ("Sebatu", "≈≈≈48≈≈≈≈"),
      ("Kedisan", "____┃____"),
    ] {
      shown = terrace_of(game, name)
      expect shown.map(cell => "{cell.mark}").join("") == marks
      expect shown.all(cell => cell.style.color is :usual and cell.style.background is :usual)
    }
  })
}
