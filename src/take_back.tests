// Taking back months with `u`, as the player sees it, and through restarts. `Game.take_back` alone
// is in game.tests, and model.tests takes months back among generated moves.
import json
import extra/term_ui as ui
import server/scenarios { read_file, remove_file }
import ./app { App }
import ./calendar { Calendar }
import ./chapter { Chapter }
import ./game { Game, replayed }
import ./layers { Lens }
import ./machine { on_machine, save_file, screen, start, type_until }
import ./player { escape, left, playing, press, render, to_next_year, to_report }
import ./priest
import ./screens { expect_outcome, panel_words, row_of }

test "u takes back January, and then has nothing to take back" {
  var app = playing(picked: "Bedulu")
  played = panel_words(press(edit app, " "))
  expect played.contains("Pests 9% Harvest 0, standing 59 Thirst took 40, pests 1 ")

  screen = press(edit app, "u")
  expect screen.contains("January was taken back.") and screen.contains("January, year 1")
  expect panel_words(screen).contains("Pests 6% Harvest 0, standing 0 Thirst took 0, pests 0")
  expect press(edit app, "u").contains("nothing to take back: no month of this year")
  expect app.game == Game.new(:petanu)
  expect_outcome(press(edit app, to_report), 122, "Bedulu", 39)
}

test "the plan stays as it's now set, and counts in the months that are taken back" {
  var app = playing(picked: "Bedulu")
  expect_outcome(press(edit app, "  w{left}>>{left}>>>>f"), 122, "Bedulu", 39)

  february = press(edit app, "\ru")
  expect february.contains("February, year 1") and february.contains("standing 59")
  foreseen = press(edit app, "f")
  expect_outcome(foreseen, 124, "Bedulu", 41)
  expect row_of(foreseen, "Mas").words().has("104")

  expect press(edit app, "\ru").contains("January, year 1")
  expect row_of(press(edit app, "w"), "Tirta") == "Tirta Empul 7 [ 3*] 5*" + " 7".repeat(10)
  expect_outcome(press(edit app, "f"), 128, "Bedulu", 73)
  expect_outcome(press(edit app, "\r{to_report}"), 128, "Bedulu", 73)
}

test "once January is taken back, a pledge is for this year again" {
  var app = playing(picked: "Bedulu")
  expect press(edit app, " up").contains("For year 1.")
  expect_outcome(press(edit app, "2{to_report}"), 129, "Bedulu", 68)
}

test "a pledge for next year stays for next year, however many months are taken back" {
  var app = playing(picked: "Bedulu")
  (months, date, stars) = each((2, "March, year 1", "★★☆"), (4, "January, year 1", "★★★"))
  screen = press(edit app, "    p3" + "u".repeat(months))
  expect screen.contains(date) and screen.contains(stars)
  expect screen.contains("Pledged Late next year")

  expect_outcome(press(edit app, to_report), 122, "Bedulu", 39)
  report = press(edit app, "\r{to_report}")
  expect report.contains("The valley has 114 baskets")
    and row_of(report, "Bedulu").contains("Late 65")
}

test "months that are taken back and played again leave the campaign as it was" {
  for game in priest.some_months(each(Chapter.all)) {
    var app = App { game }
    while app.game.month < 11 {
      app.persuade(app.game.month % 3, Calendar.all[app.game.month % 5])
      app.next_month()
    }

    december = copy app.game
    expect replayed(december, app.earlier.map(before => before.value)) == december
    for months in 1..=11 - game.month {
      for _ in 0..months { app.take_back_month() }
      expect app.game.month == 11 - months
      for _ in 0..months { app.next_month() }
      expect app.game == december
    }
  }
}

test "u leaves a year that has ended alone, and returns from its map only by taking a month back" {
  var app = playing(picked: "Bedulu")
  screen = press(edit app, "{to_next_year}u")
  expect screen.contains("January, year 2") and screen.contains("nothing to take back")
  ended = copy app.game.past
  expect press(edit app, "[u").contains("Looking back at year 1")

  expect press(edit app, "  [").contains("Looking back at year 1")
  expect press(edit app, "u").contains("February, year 2") and app.lens == Lens {}
  expect row_of(press(edit app, "h"), "Valley").contains("122") and app.game.past == ended
}

test "an outbreak is taken back and strikes again, and a lost valley stays lost" {
  var app = playing(picked: "Pejeng")
  expect press(edit app, to_next_year.repeat(2) + "  ").contains("Pests 100%")
  screen = press(edit app, "u")
  expect screen.contains("February, year 3") and screen.contains("Pests 5%")
  expect press(edit app, " ").contains("Pests 100%")

  expect_outcome(press(edit app, to_report), 121, "Bedulu", 17)
  lost = copy app.game
  expect press(edit app, "\ru").contains("nothing to take back: the valley is over.")
  expect app.game == lost and lost.status() is :lost
}

test "a won valley stays won" {
  var won = Game.new(:petanu)
  priest.play_to_end(edit won)
  var app = App.new(won)
  expect press(edit app, "u").contains("the valley is over.") and app.game == won
}

test "u does nothing on any other page, or in a dialog" {
  var app = playing(picked: "Bedulu")
  screen = press(edit app, "{to_next_year}  " + each("w", "f", "?", "g", "h", "r", "p", "n"))
  before = copy app
  expect press(edit app, "u") == screen and app == before
  _ = press(edit app, escape)
  expect press(edit app, "u").contains("February was taken back.")
}

test "a new game has none of the old one's months to take back" {
  var app = playing(picked: "Bedulu")
  expect press(edit app, "   n\r\r uu").contains("nothing to take back")
  expect app.game == Game.new(:petanu)
}

test "u stops the months from running, and takes back the last" {
  var app = playing(picked: "Bedulu"), session = ui.Session.new((80, 24))
  session.send_keys("y")
  while app.game.month < 3 {
    _ = render(edit session, edit app)
    session.advance(180ms)
  }

  expect press(edit app, "u").contains("March was taken back.") and not app.is_running
}

test "taking back a month is saved, and taking back nothing isn't" with scenarios {
  on_machine(() => {
    game = start()
    type_until(game, "\r u", "January was taken back")
    expect read_file(save_file) == json.encode(Game.new(:petanu))
    if each(false, true) {
      type_until(game, to_next_year.repeat(3), "start the Petanu again")
    }

    // A save that's written again would come back.
    remove_file(save_file)
    type_until(game, "u", "nothing to take back")
    game.type_text("q")
    expect game.wait_for_exit(1s) == 0 and read_file(save_file) is none
  })
}

test "only the months played since the program started can be taken back" with scenarios {
  on_machine(() => {
    first = start()
    type_until(first, "\r    u", "April was taken back")
    first.type_text("q")
    expect first.wait_for_exit(1s) == 0

    game = start()
    type_until(game, "", "April, year 1")
    type_until(game, "u", "nothing to take back: last month was played in an earlier sitting.")
    expect screen(game).contains("April, year 1")
    type_until(game, "  wufu?u\r" + "\t".repeat(9) + "pu", "Persuade Bedulu")
    type_until(game, "p", "June, year 1")
    type_until(game, "uuu", "nothing to take back")
    expect screen(game).contains("April, year 1")
  })
}

test "both years' pledges last through a restart in a January that was taken back" with scenarios {
  on_machine(() => {
    first = start()
    type_until(first, "\r\tp2 p3", "will plant Late in year 2")
    february = read_file(save_file)
    type_until(first, "u", "January was taken back")
    first.signal(:kill)
    expect first.wait_for_exit(1s) is not none

    game = start()
    type_until(game, "\t", "Sebatu  12 fields")
    expect screen(game).contains("January, year 1")
    expect screen(game).contains("★M") and screen(game).contains("Pledged Late next year")
    type_until(game, " ", "February")
    expect read_file(save_file) == february
  })
}
