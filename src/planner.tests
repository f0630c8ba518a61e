// The plan's page: its cursor, turning each month's share, and the shortages that it foresees.
import server/scenarios { read_file, remove_file }
import ./chapter { Chapter }
import ./machine { on_machine, save_file, screen, start, type_until }
import ./model { outcome, tenths_west, water_needed, water_taken }
import ./player { down, escape, left, playing, press, right, to_report, up }
import ./priest { finish_year, some_months }
import ./screens { cut_columns, expect_outcome, panel_words, row_of, spaced_row_of, squeezed }

// Tirta Empul's January is turned to 3, and its February to 5.
const two_turns = "w>>>>{right}>>"

// Returns the months under which a row of the grid has this mark.
fn months_with(screen: Str, first_word: Str, mark: Str) -> Text {
  (heading, row) = (spaced_row_of(screen, "Weir"), spaced_row_of(screen, first_word))
  var months = List<Text>()
  for column in 0..78 {
    name = cut_columns(heading, column, column + 3)
    is_month = month_names.any(month => month[..3] == name)
    if is_month and cut_columns(row, column, column + 3).contains(mark) { months.push(name) }
  }

  months.join(" ")
}

test "w shows the usual shares and the shortages, and changes nothing" {
  var app = playing()
  screen = press(edit app, "f yw")
  expect row_of(screen, "Tirta") == "Tirta Empul 7 [ 7 ]" + " 7".repeat(11)
  expect row_of(screen, "Gunung") == "Gunung Kawi" + " 5".repeat(13)
  expect months_with(screen, "Short", "!") == "Jan Feb Mar May Jul Aug Sep"
  expect row_of(screen, "Pejeng") == "Pejeng 45 of 48 Bedulu 0 of 48"

  expect press(edit app, " y") == screen and not app.is_running
  _ = press(edit app, each("\r", escape))
  expect app == playing()
}

test "the page, the forecast, the panel and the harvest all follow each turn" {
  var app = playing()
  first = press(edit app, "w>>>>")
  expect row_of(first, "Tirta").starts_with("Tirta Empul 7 [ 3*] 7 7")
  expect months_with(first, "Short", "!") == "Feb Mar May Jul Aug Sep"
  expect_outcome(first, 127, "Bedulu", 71)

  second = press(edit app, "{right}>>")
  expect row_of(second, "Tirta").starts_with("Tirta Empul 7 3* [ 5*] 7")
  expect months_with(second, "Short", "!") == "Mar May Jul Aug Sep"
  expect_outcome(second, 128, "Bedulu", 73)

  foreseen = press(edit app, "f")
  for start in ["Pejeng Rains 121", "Mas Rains 104", "Bedulu Early 73"] {
    expect squeezed(foreseen).contains(start)
  }

  expect panel_words(press(edit app, "\r"))
    .contains("Jan 90/48 210/136 Feb 150/80 150/100 Mar 200/92 !87/124")
  expect press(edit app, to_report).lines()[1..22] == foreseen.lines()[2..23]
}

test "the map and the page turn the same plan, and only a turn gives a month its own share" {
  var app = playing()
  expect row_of(press(edit app, "{two_turns}{right.repeat(3)}<>"), "Tirta")
    == "Tirta Empul 7 3* 5* 7 7 [ 7*]" + " 7".repeat(7)
  expect row_of(press(edit app, "\r>w"), "Tirta")
    == "Tirta Empul 7 [ 2*] 5* 7 7 7*" + " 7".repeat(7)
  expect row_of(press(edit app, "\r  >w"), "Tirta")
    == "Tirta Empul 6 2* 5* [ 6 ] 6 7*" + " 6".repeat(7)
  expect row_of(press(edit app, "{right}{right}0"), "Tirta")
    == "Tirta Empul 6 2* 5* 6 6 [ 6 ]" + " 6".repeat(7)
  expect row_of(press(edit app, "{left.repeat(5)}<<<<{right.repeat(6)}<"), "Tirta")
    == "Tirta Empul 10 2* 5* 10 10 10 [10 ]" + " 10".repeat(6)
}

test "a turn past either end changes nothing, and nor does 0 on the usual share" {
  var app = playing()
  turn = each("<", ">", ",", ".")
  _ = press(edit app, "w{turn.repeat(10)}{left}{turn.repeat(10)}")
  before = copy app.game
  expect before.shares == [if turn == "<" or turn == "," { 10 } else { 0 }, 5]
  _ = press(edit app, "0{turn}{right}{turn}{right}{turn}")
  expect app.game == before
}

test "a change to a month that's been played counts from next year" {
  var app = playing()
  (turns, harvest) = each((">>>>", "95"), ("", "93"))
  expect_outcome(press(edit app, " w{left}{turns}f"), 122, "Bedulu", 39)
  expect_outcome(press(edit app, "\r{to_report}"), 122, "Bedulu", 39)
  expect row_of(press(edit app, "\rf"), "Bedulu").words().get(2) == harvest
  expect row_of(press(edit app, "\r{to_report}"), "Bedulu").words().get(2) == harvest
}

test "the cursor starts on this month, at the picked weir or else the first" {
  for selected, site in Chapter.ayung.valley().sites {
    var app = App { game: Game.new(:ayung), selected }
    row = press(edit app, "   w").lines().first_where(row => row.contains("[ 5 ]"))
      else panic("no cursor")
    expect row.starts_with(if site.place is :weir(_) { site.name } else { "Ulun Danu" })
    expect app.page is :plan(_, some(3))
  }
}

test "the cursor stops at the edges, and turns only the cell that it's on" {
  var app = playing()
  screen = press(edit app, "w{(down + right).repeat(15)}>")
  expect row_of(screen, "Gunung") == "Gunung Kawi" + " 5".repeat(12) + " [ 4*]"
  expect row_of(press(edit app, (up + left).repeat(15)), "Tirta")
    == "Tirta Empul [ 7 ]" + " 7".repeat(12)
}

test "the cursor comes back from the grid's edges, and moving it turns and saves nothing"
    with scenarios {
  on_machine(() => {
    game = start()
    type_until(game, "\rw{right.repeat(11)}>>>", "[ 4*]")

    // A save that's written again would come back.
    remove_file(save_file)
    type_until(game, "{right}{right}{down}{down}{right}", "[ 5 ]")
    type_until(game, left.repeat(14) + up.repeat(2) + right.repeat(12), "[ 4*]")
    expect row_of(screen(game), "Tirta") == "Tirta Empul" + " 7".repeat(12) + " [ 4*]"
    expect row_of(screen(game), "Gunung") == "Gunung Kawi" + " 5".repeat(13)

    game.type_text("q")
    expect game.wait_for_exit(1s) == 0 and read_file(save_file) is none
  })
}

// Reads the whole page, with the cursor on one month, and expects what the model says.
fn expect_true_page(game: Game, cursor: Month) {
  var app = App { game, page: :plan(0, cursor) }, played = copy game
  screen = press(edit app, "")
  expect not screen.contains("…")
    and months_with(screen, "now", "now") == month_names[game.month][..3]

  grid = squeezed(screen.replace("[", " ").replace("]", " "))
  for at, weir in game.valley().weirs {
    cells = List.filled_by(12, month => {
      mark = if game.own_shares[at][month] is none { "" } else { "*" }
      "{tenths_west(game, month, at)}{mark}"
    })

    expect grid.contains(
      "{game.valley().sites[weir.site].name} {game.shares[at]} {cells.join(" ")} "
    )
  }

  var marked = List<Text>(), named = List<Text>()
  for month in game.month..12 {
    for at, village in game.valley().villages {
      (taken, needed) = (water_taken(game, month, at), water_needed(game, month, at))
      if taken == needed { continue }
      marked.push_unique(month_names[month][..3])
      if month == cursor { named.push("{village.name} {taken} of {needed}") }
    }
  }

  expect months_with(screen, "Short", "!") == marked.join(" ")
  listed = screen.cut_text("of what it needs").1 else ""
  expect squeezed(listed.cut_text("enter map").0) == named.join(" ")

  finish_year(edit played)
  expected = outcome(played, game.past.size)
  expect screen.contains("The valley has {expected.kept} ")
    and screen.contains(", has {expected.poorest}.")
  expect screen.contains(if expected.is_festival { "hold a festival!" } else { "No festival." })
}

test "the page has the real shares, shortages and verdict, in every year of every valley" {
  for game in some_months(each(Chapter.all)) {
    for month in 0..12 { expect_true_page(game, month) }
  }
}

test "the page has room for a valley that's nearly all dry" {
  var game = Game.new(each(Chapter.all))
  finish_year(edit game)
  share = each(0, 10)
  for weir in 0..game.shares.size { game.set_own_share(weir, 0, share) }
  expect_true_page(game, 0)
}
