// Starting a valley again with `n`, or going on to the next once it's won.
import ./chapter { Chapter }
import ./game { Game }
import ./player { escape, playing, press, screen_after, to_next_year }
import ./priest

test "a game isn't given up without asking" {
  expect screen_after("  n").contains("start the Petanu again")
  expect screen_after("  n{escape}") == screen_after("  ")
}

test "winning a valley leads to the next, and the last to a new campaign" {
  var app = playing()
  for (offer, next) in [
    ("go on to the Oos", Chapter.oos),
    ("go on to the Ayung", :ayung),
    ("begin a new campaign", :petanu),
  ] {
    priest.play_to_end(edit app.game)
    app = App.new(app.game)
    expect press(edit app, "").contains("n {offer}")
    _ = press(edit app, "n\r")
    expect app.game == Game.new(next)
  }
}

test "a lost valley can be looked at and tried again, but not played on" {
  var app = playing()
  expect press(edit app, to_next_year.repeat(3) + "r").contains("the valley is lost")
  lost = copy app.game
  expect press(edit app, "\r y<]\tp1").contains("Looking back at year 3")
  expect app.game == lost
  _ = press(edit app, "n\r")
  expect app.game == Game.new(:petanu)
}
