// On a terminal of any size, the player sees everything or is told that it's too small.
import ./app { App, Page }
import ./chapter { Chapter }
import ./game { Game }
import ./player { press }
import ./priest { finish_year }
import ./screens { cut_columns, squeezed }
import ./words

const warning = "Needs 80 by 24"

const pages: [Page; 9] = [
  :map,
  :briefing,
  :help,
  :new_game,
  :persuasion(0),
  :plan(0, 0),
  :forecast,
  :report(0),
  :history(0, 0),
]

fn in_second_year(page: Page) -> App {
  var game = Game.new(:petanu)
  finish_year(edit game)
  App { game, page }
}

test "every page has the warning just when the terminal is under 80 by 24" {
  var app = in_second_year(each(pages))
  for columns in [14, 15, 16, 40, 60, 79, 80, 81, 200] {
    for rows in [1, 2, 12, 18, 23, 24, 25, 60] {
      expect press(edit app, "", (columns, rows)).contains(warning) == (columns < 80 or rows < 24)
    }
  }
}

test "a terminal that's narrower than the warning has it on several rows" {
  var app = in_second_year(each(pages))
  screen = press(edit app, "", (each(5..14), 12))
  expect warning.words().all(word => screen.contains(word))
}

test "neither the warning nor a failed save hides the other, on any page" {
  var app = App { ..in_second_year(each(pages)), save_failure: each("full", "long ".repeat(30)) }
  screen = press(edit app, "", each((40, 12), (60, 18), (79, 24), (40, 60), (200, 12)))
  expect screen.contains("Not saved") and screen.contains(warning)
}

// Returns the words in the panel's 29 columns, whatever the screen's width.
fn right_edge(screen: Str, columns: Size) -> Text {
  squeezed(screen.lines().map(row => cut_columns(row, max(columns - 29, 0), columns)).join(" "))
}

type Columns = Int where 14 <= it <= 120
type Rows = Int where 1 <= it <= 40

test "a village's whole reason is shown, or else the warning" (
  chapter: Chapter,
  village: u8,
  columns: Columns,
  rows: Rows,
) {
  var game = Game.new(chapter)
  for _ in 0..2 { finish_year(edit game) }
  at = village % game.pledges.size
  var app = App { game, selected: game.valley().villages[at].site }

  screen = press(edit app, "", (columns, rows))
  expect screen.contains(warning) or right_edge(screen, columns).contains(words.why(game, 2, at))

  app.page = :history(1, at)
  history = press(edit app, "", (columns, rows))
  expect history.contains(warning) or squeezed(history).contains(words.why(game, 1, at))
}
