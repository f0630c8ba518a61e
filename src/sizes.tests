// On a terminal of any size, the player sees everything or is told that it's too small.
import json
import server/scenarios { HostProcess, becomes_true, read_file, write_file }
import ./app { App, Page }
import ./chapter { Chapter }
import ./game { Game }
import ./machine { on_machine, save_file, screen, start, type_until }
import ./player { keys_for, playing, press, to_next_year }
import ./priest { finish_year }
import ./screens { cut_columns, squeezed }
import ./words

const warning = "Needs 80 by 24"

const pages: [Page; 9] = [
  :map,
  :briefing,
  :help,
  :new_game,
  :persuasion(0),
  :plan(0, 0),
  :forecast,
  :report(0),
  :history(0, 0),
]

fn in_second_year(page: Page) -> App {
  var game = Game.new(:petanu)
  finish_year(edit game)
  App { game, page }
}

test "every page has the warning just when the terminal is under 80 by 24" {
  var app = in_second_year(each(pages))
  for columns in [14, 15, 16, 40, 60, 79, 80, 81, 200] {
    for rows in [1, 2, 12, 18, 23, 24, 25, 60] {
      expect press(edit app, "", (columns, rows)).contains(warning) == (columns < 80 or rows < 24)
    }
  }
}

test "a terminal that's narrower than the warning has it on several rows" {
  var app = in_second_year(each(pages))
  screen = press(edit app, "", (each(5..14), 12))
  expect warning.words().all(word => screen.contains(word))
}

test "neither the warning nor a failed save hides the other, on any page" {
  var app = App { ..in_second_year(each(pages)), save_failure: each("full", "long ".repeat(30)) }
  screen = press(edit app, "", each((40, 12), (60, 18), (79, 24), (40, 60), (200, 12)))
  expect screen.contains("Not saved") and screen.contains(warning)
}

// Returns the words in the panel's 29 columns, whatever the screen's width.
fn right_edge(screen: Str, columns: Size) -> Text {
  squeezed(screen.lines().map(row => cut_columns(row, max(columns - 29, 0), columns)).join(" "))
}

type Columns = Int where 14 <= it <= 120
type Rows = Int where 1 <= it <= 40

test "a village's whole reason is shown, or else the warning" (
  chapter: Chapter,
  village: u8,
  columns: Columns,
  rows: Rows,
) {
  var game = Game.new(chapter)
  for _ in 0..2 { finish_year(edit game) }
  at = village % game.current.farms.size
  var app = App { game, selected: game.valley().villages[at].site }

  screen = press(edit app, "", (columns, rows))
  expect screen.contains(warning) or right_edge(screen, columns).contains(words.why(game, 2, at))

  app.page = :history(1, at)
  history = press(edit app, "", (columns, rows))
  expect history.contains(warning) or squeezed(history).contains(words.why(game, 1, at))
}

test "a terminal that cuts Manuaba's reason short says that it's too small" {
  var app = playing()
  screen = press(edit app, "{to_next_year}\t\t\t\t\t", (60, 18))
  expect screen.contains("Manuaba  8 fields") and screen.contains("Needs 80 by 24")
}

test "a screen of any size can be drawn" {
  var app = playing(each(Chapter.all))
  size = (each(0, 1, 9, 31, 45), each(0, 1, 5, 12))
  expect press(edit app, "g?\rw>f\r\tp1{to_next_year}h\rr\r[mmn", size) succeeds
}

test "the keys do the same on a terminal that's too small" (
  choices: [u8; 24],
  columns: u8,
  rows: u8,
) {
  var small = playing(), large = playing()
  keys = keys_for(choices)
  _ = press(edit small, keys, (columns % 80, rows % 24))
  _ = press(edit large, keys)
  expect small == large
}

test "the map and every panel fit on 80 by 24, in every year of every valley" {
  for game in priest.every_month(each(Chapter.all)) {
    // A weir's panel is longest in January, and a village's once it has pledged for next year.
    if game.month > 1 { continue }
    for selected, site in game.valley().sites {
      if (site.place is :weir(_)) != (game.month == 0) { continue }
      var app = App { game, selected }
      if site.place is :village(at) { expect app.game.persuade(at, :nonstop) }
      expect not press(edit app, "").contains("…")
    }
  }
}

test "the reports and history of a whole game fit on 80 by 24" {
  var game = Game.new(each(Chapter.all))
  if each(false, true) {
    game = priest.finished(game.chapter)
  } else {
    priest.play_to_end(edit game)
  }

  var app = App.new(game)
  for year in 0..app.game.past.size {
    app.page = :report(year)
    expect not press(edit app, "").contains("…")
    for village in 0..app.game.current.farms.size {
      app.page = :history(year, village)
      expect not press(edit app, "").contains("…")
      app.open_past_map(year, village)
      expect not press(edit app, "m").contains("…")
    }
  }
}

// Types the keys on a terminal of 60 by 18, and waits for it to show the text and the warning.
fn type_until_small(game: HostProcess, keys: Str, expected: Str) {
  game.type_text(keys)
  expect becomes_true(5s, () => {
    shown = screen(game, 60, 18)
    shown.contains(expected) and shown.contains("Needs 80 by 24")
  })
}

fn start_small() -> HostProcess {
  game = start()
  game.resize(60, 18)
  type_until_small(game, "", "Valley 1 of 3")
  game
}

test "the warning comes and goes as the terminal is resized, with no key pressed" with scenarios {
  on_machine(() => {
    game = start_small()
    type_until_small(game, "\r ", "February")

    game.resize(80, 24)
    type_until(game, "", "? help  q quit")
    expect screen(game).contains("February") and not screen(game).contains("Needs 80 by 24")

    game.resize(60, 18)
    type_until_small(game, "", "February")
  })
}

test "a small terminal saves its moves, and says so if it can't" with scenarios {
  on_machine(() => {
    var played = Game.new(:petanu)
    game = start_small()
    type_until_small(game, "\r ", "February")
    played.play_month()
    expect read_file(save_file) == json.encode(played)

    write_file(save_file, "shopping list")
    type_until_small(game, " ", "Not saved")
  })
}
