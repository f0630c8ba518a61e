// The forecast's page, against the report that the year really ends with.
import ./app { App }
import ./calendar { Month }
import ./chapter { Chapter }
import ./player { escape, playing, press, to_next_year, to_report }
import ./priest { some_months }
import ./river { Share }
import ./screens { expect_outcome, row_of }

test "f forecasts the first year, and plays none of it" {
  var app = playing()
  screen = press(edit app, "f")
  expect screen.starts_with("Forecast for year 1 in the Petanu") and screen.contains("No festival.")
  expect_outcome(screen, 122, "Bedulu", 39)
  expect row_of(screen, "Mas") == "Mas Rains 95 -43 -62 M copies Manuaba (130)"

  expect press(edit app, " y") == screen
  _ = press(edit app, each("\r", escape))
  expect app == playing()
}

// Looks at the forecast, plays the year out, and expects the report to say the same.
fn expect_to_come_true(game: Game) {
  var app = App { game }
  foreseen = press(edit app, "f")
  expect app.game == game and not foreseen.contains("…")
  expect foreseen.starts_with("Forecast for year {game.past.size + 1} ")

  report = press(edit app, "\r{to_report}")
  expect app.page == :report(game.past.size)
  expect foreseen.replace("years would be", "years are").replace("would be", "is").lines()[2..23]
    == report.lines()[1..22]
}

test "a forecast fits on 80 by 24 and comes true, in every year of every valley" {
  for game in some_months(each(Chapter.all)) {
    expect_to_come_true(game)

    var pledged = copy game
    _ = pledged.persuade(game.month % game.current.farms.size, :nonstop)
    expect_to_come_true(pledged)
  }
}

// A change to the plan, a pledge, and then some months of play.
data Turn { place: u8, month: Month, share: Share?, pledge: Calendar?, months: Month }

test "a forecast comes true after any play" (chapter: Chapter, turns: [Turn; 4]) {
  var game = Game.new(chapter)
  for turn in turns {
    game.set_own_share(turn.place % game.shares.size, turn.month, turn.share)
    _ = game.persuade(turn.place % game.current.farms.size, turn.pledge)
    expect_to_come_true(game)
    for _ in 0..turn.months {
      game.play_month()
      if game.status() is not :playing { return }
    }
  }
}

test "a forecast says that the valley would be lost, without ending it" {
  var app = playing()
  screen = press(edit app, to_next_year.repeat(2) + "f")
  expect screen.starts_with("Forecast for year 3 in the Petanu (March outbreak at Pejeng)")
  expect_outcome(screen, 121, "Bedulu", 17)
  expect row_of(screen, "Pejeng").words().get(2) == "85"
  expect screen.contains("the valley would be lost")
  expect app.game.status() is :playing and row_of(press(edit app, "\rh"), "Year") == "Year 1 2"
  expect_to_come_true(app.game)
}

test "a forecast says that the valley would be won" {
  var app = playing()
  priest.share_by_fields(edit app.game)
  for village in [0, 1, 4] { expect app.game.persuade(village, :middle) }
  while year_end(app.game).status() is :playing { priest.finish_year(edit app.game) }
  expect press(edit app, "f").contains("The valley would be won!")
  expect_to_come_true(app.game)
}

test "from a past year's map, w and f are about the current year, and close to its map" {
  var app = playing()
  now = press(edit app, to_next_year)
  expect press(edit app, each("[w", "[f")).contains("Forecast for year 2")
  expect press(edit app, "\r") == now
}

test "once the valley is over, w and f only say so" {
  var app = playing()
  _ = press(edit app, to_next_year.repeat(3) + "[")
  before = copy app
  expect press(edit app, each("w", "f")).contains("The valley is over.")
  expect App { ..app, notice: "" } == before
}
