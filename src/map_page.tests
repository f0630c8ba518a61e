// The map's key line and its keys: picking a place, turning a weir, playing months, and changing
// the map or its year. `p` is in persuasion.tests, `u` in take_back.tests and `n` in
// new_game.tests.
import ./app { Direction }
import ./chapter { Chapter }
import ./player { ctrl_c, playing, press, render, screen_after, to_next_year }
import ./screens { panel_words, squeezed }

test "the map's key line has every key at any width, and the help has w and f" {
  var app = playing()
  columns = each(80, 94, 95, 200)
  expect press(edit app, "", (columns, 24)).lines()[23]
    == if columns < 95 {
      "←↑↓→  <> weir  w plan  f forecast  p persuade  spc/y play  m map  ? help  q quit"
    } else {
      "←↑↓→ pick  <> weir  w plan  f forecast  p persuade  space month  y year  m maps  ? help  q quit"
    }

  help = squeezed(press(edit app, "?"))
  expect help.contains("w Plan each weir's months") and help.contains("f Forecast this year's")
}

test "the arrows reach every village and weir" {
  var app = playing(each(Chapter.all)), reached: List<Size> = [0], next = 0
  while next < reached.size {
    for direction in Direction.all {
      app.selected = reached[next]
      app.select_site_toward(direction)
      reached.push_unique(app.selected)
    }

    next += 1
  }

  expect reached.size == app.game.valley().sites.size
}

test "a key for the wrong kind of place says what to choose" {
  expect screen_after("p").contains("Choose a village")
  expect screen_after("\t<").contains("Choose a weir")
}

test "a weir turns a tenth at a time, as far as closing a branch" {
  expect screen_after("").contains("7▲3") and screen_after(">").contains("6▲4")
  expect screen_after("<<<<<").contains("10▲0") and screen_after(">>>>>>>>>").contains("0▲10")
  expect panel_words(screen_after("")).contains("Jan 210/48 !90/136")
  expect panel_words(screen_after(">>>>>")).contains("Jan 60/48 240/136")
}

test "the keys turn the weir that's picked, and no other" {
  for at, weir in Chapter.ayung.valley().weirs {
    var app = App { ..playing(:ayung), selected: weir.site }
    _ = press(edit app, each("<<>", ",,."))
    expect app.game.shares == List.filled_by(4, other => if other == at { 6 } else { 5 })
  }
}

test "the map's keys turn the month's own share if it has one, and otherwise the usual one" {
  var app = playing()
  app.game.set_own_share(0, 0, 3)
  expect press(edit app, ">").contains("2▲8") and app.game.shares == [7, 5]
  expect press(edit app, " >").contains("6▲4") and app.game.shares == [6, 5]
  expect app.game.own_shares[0][0] == 2 and app.game.own_shares[0][1] is none
}

test "water that's sent one way is missing the other way" {
  expect screen_after("\t").contains("Sebatu  12 fields, flooded")
  expect screen_after("\t").contains("Water 48 of 48")
  expect screen_after("\t\t").contains("Needs no water")
  expect screen_after(">>>>>>\t").contains("Water 30 of 48")
}

test "a year ends with its report, which a held Space doesn't skip" {
  var app = playing()
  screen = press(edit app, " ".repeat(20))
  expect app.game.month == 0 and app.game.past.size == 1
  expect screen.contains("Year 1 in the Petanu valley") and screen.contains("No festival.")
  expect screen.contains("You need 4 more, and have 5 years left.")
  expect screen.contains("M copies Manuaba ({app.game.past[0].farms[3].crop.harvested})")
  expect press(edit app, "\r").contains("January, year 2")
}

test "y plays the rest of the year, unless a key stops it" {
  var app = playing(), session = ui.Session.new((80, 24))
  stops = each(false, true)
  session.send_keys("y")
  for beat in 0..30 {
    if stops and beat == 4 { session.send_keys(" ") }
    _ = render(edit session, edit app)
    if not stops or beat != 3 { session.advance(running_month) }
  }

  expect (app.game.past.size, app.game.month) == if stops { (0, 3) } else { (1, 0) }
}

test "q and Ctrl-C quit while the months are running" {
  var app = playing(), session = ui.Session.new((80, 24))
  session.send_keys(each("yq", "y{ctrl_c}"))
  _ = render(edit session, edit app)
  expect session.has_quit()
}

test "m goes round the maps" {
  expect screen_after("").contains("dry") and screen_after("m").contains("45/48")
  expect screen_after("mm").contains("6%") and screen_after("mmm").contains("Calendars")
  expect screen_after("mmmmm") == screen_after("")
}

test "[ and ] show the maps of past years, and stop at both ends" {
  var app = playing()
  now = press(edit app, "{to_next_year}{to_next_year} \t")
  expect press(edit app, "[[[").contains("Looking back at year 1")
  expect press(edit app, "")
    .contains("Harvested {app.game.past[0].farms[0].crop.harvested} a field")

  // In the second year, Kedisan switched to Manuaba's calendar.
  expect press(edit app, "]mmm").contains("=Manuaba")
  expect press(edit app, "]]") == now
}

test "a weir has no panel in a past year, and turning it returns to the current map" {
  var app = playing()
  expect panel_words(press(edit app, "{to_next_year}["))
    == "Pick a village to see how it fared in year 1."

  screen = press(edit app, ">")
  expect screen.contains("January, year 2") and screen.lines()[22].starts_with("Fields")
  expect screen.contains("6▲4") and app.game.shares == [6, 5]
}
