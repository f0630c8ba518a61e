import ./chapter { Chapter }
import ./player {
  ctrl_c, down, escape, frame_after, left, playing, press, render, right, screen_after,
  to_next_year, to_report, up,
}
import ./priest
import ./screens { panel_words, squeezed }

test "the map names every village and its calendar, on small and large screens" {
  var app = playing(each(Chapter.all))
  screen = press(edit app, "", each((80, 24), (100, 30), (240, 70)))
  for village in app.game.valley().villages {
    expect screen.contains("{village.name} {village.first_calendar.title[..1]}")
  }
}

test "Space plays a month, and the terraces flood, ripen and lie fallow" {
  expect screen_after("").contains("January, year 1 of 6")
  expect not screen_after("").contains("¥¥¥¥") and screen_after("   ").contains("¥¥¥¥")
  expect screen_after("   ").contains("April")
}

test "a screen of any size can be drawn" {
  var app = playing(each(Chapter.all))
  size = (each(0, 1, 9, 31, 45), each(0, 1, 5, 12))
  expect press(edit app, "g?\rw>f\r\tp1{to_next_year}h\rr\r[mmn", size) succeeds
}

test "the arrows reach every village and weir" {
  var app = playing(each(Chapter.all)), reached: List<Size> = [0], next = 0
  while next < reached.size {
    for direction in Direction.all {
      app.selected = reached[next]
      app.move(direction)
      reached.push_unique(app.selected)
    }

    next += 1
  }

  expect reached.size == app.game.valley().sites.size
}

test "a weir turns a tenth at a time, as far as closing a branch" {
  expect screen_after("").contains("7▲3") and screen_after(">").contains("6▲4")
  expect screen_after("<<<<<").contains("10▲0") and screen_after(">>>>>>>>>").contains("0▲10")
  expect panel_words(screen_after("")).contains("Jan 210/48 !90/136")
  expect panel_words(screen_after(">>>>>")).contains("Jan 60/48 240/136")
}

test "the keys turn the weir that's picked, and no other" {
  for at, weir in Chapter.ayung.valley().weirs {
    var app = App { ..playing(:ayung), selected: weir.site }
    _ = press(edit app, each("<<>", ",,."))
    expect app.game.shares == List.filled_by(4, other => if other == at { 6 } else { 5 })
  }
}

test "the map's keys turn the month's own share if it has one, and otherwise the usual one" {
  var app = playing()
  app.game.set_own_share(0, 0, 3)
  expect press(edit app, ">").contains("2▲8") and app.game.shares == [7, 5]
  expect press(edit app, " >").contains("6▲4") and app.game.shares == [6, 5]
  expect app.game.own_shares[0][0] == 2 and app.game.own_shares[0][1] is none
}

test "a closed branch is drawn dry, and the other full" {
  expect screen_after("<<<").contains("━10▲0┈") and screen_after(">>>>>>>").contains("┈0▲10━")
}

test "picking a village underlines its neighbors, and no others" {
  var app = playing(each(Chapter.all))
  villages = copy app.game.valley().villages
  for village in villages {
    app.selected = village.site
    frame = frame_after(edit app, "")
    underlined = frame.runs().join([]).filter(part => part.style.underline).map(part => part.text)
    expect underlined.sorted() == village.neighbors.map(other => villages[other].name).sorted()
  }
}

test "water that's sent one way is missing the other way" {
  expect screen_after("\t").contains("Sebatu  12 fields, flooded")
  expect screen_after("\t").contains("Water 48 of 48")
  expect screen_after("\t\t").contains("Needs no water")
  expect screen_after(">>>>>>\t").contains("Water 30 of 48")
}

test "every village says whom it copied, with the harvests that it compared" {
  var app = playing(each(Chapter.all))
  _ = press(edit app, to_next_year)
  villages = copy app.game.valley().villages
  harvests = app.game.past[0].farms.map(farm => farm.crop.harvested)
  for at, village in villages {
    app.selected = village.site
    shown = panel_words(press(edit app, ""))
    best = village.neighbors.map(other => harvests[other]).max() else 0
    if best > harvests[at] {
      expect village.neighbors.any(
        other => harvests[other] == best
          and shown.contains(
            "{villages[other].name}, its best neighbor in year 1: {best} a field to its own {harvests[at]}."
          )
      )
    } else {
      expect shown.contains("no neighbor beat its {harvests[at]} a field.")
    }
  }
}

test "p offers the calendars, and a digit takes the village's pledge" {
  expect screen_after("\tp").contains("Persuade Sebatu")
  screen = screen_after("\tp3")
  expect screen.contains("Sebatu L") and screen.contains("★L") and screen.contains("★★☆")
  expect screen.contains("Sebatu will plant Late in year 1.")
  expect screen_after("\tp3p0").contains("Sebatu E") and screen_after("\tp3p0").contains("★★★")
  expect screen_after("\tp{escape}") == screen_after("\t")
}

test "a pledge after January is for the next year" {
  screen = screen_after(" \tp3")
  expect screen.contains("Sebatu E") and screen.contains("Pledged Late next year")
}

test "a fourth village refuses, and the notice goes at the next key" {
  four = "\tp5\tp5\tp5\t\tp5"
  expect screen_after(four).contains("Only 3 villages") and screen_after(four).contains("Manuaba M")
  expect not screen_after("{four}\t").contains("Only 3 villages")
}

test "a key for the wrong kind of place says what to choose" {
  expect screen_after("p").contains("Choose a village")
  expect screen_after("\t<").contains("Choose a weir")
}

test "m goes round the maps" {
  expect screen_after("").contains("dry") and screen_after("m").contains("45/48")
  expect screen_after("mm").contains("6%") and screen_after("mmm").contains("Calendars")
  expect screen_after("mmmmm") == screen_after("")
}

test "[ and ] show the maps of past years, and stop at both ends" {
  var app = playing()
  now = press(edit app, "{to_next_year}{to_next_year} \t")
  expect press(edit app, "[[[").contains("Looking back at year 1")
  expect press(edit app, "")
    .contains("Harvested {app.game.past[0].farms[0].crop.harvested} a field")

  // In the second year, Kedisan switched to Manuaba's calendar.
  expect press(edit app, "]mmm").contains("=Manuaba")
  expect press(edit app, "]]") == now
}

test "a year ends with its report, which a held Space doesn't skip" {
  var app = playing()
  screen = press(edit app, " ".repeat(20))
  expect app.game.month == 0 and app.game.past.size == 1
  expect screen.contains("Year 1 in the Petanu valley") and screen.contains("No festival.")
  expect screen.contains("You need 4 more, and have 5 years left.")
  expect screen.contains("M copies Manuaba ({app.game.past[0].farms[3].crop.harvested})")
  expect press(edit app, "\r").contains("January, year 2")
}

test "y plays the rest of the year, unless a key stops it" {
  var app = playing(), session = ui.Session.new((80, 24))
  stops = each(false, true)
  session.send_keys("y")
  for beat in 0..30 {
    if stops and beat == 4 { session.send_keys(" ") }
    _ = render(edit session, edit app)
    if not stops or beat != 3 { session.advance(running_month) }
  }

  expect (app.game.past.size, app.game.month) == if stops { (0, 3) } else { (1, 0) }
}

test "the history explains any harvest, and leads to its map" {
  var app = playing()
  _ = press(edit app, to_next_year.repeat(2))
  first = copy app.game.past[0].farms[1].crop
  screen = press(edit app, "h{left}{left}{down}")
  expect screen.contains("[L {first.harvested}]")
  expect screen.contains(
    "Kedisan harvested {first.harvested} baskets a field. {words.losses(first)}."
  )
  expect press(edit app, "m").contains("Kedisan in year 1")
  expect screen_after("h").contains("nothing to look back on")
}

test "the map, the history and the report open each other at the same year" {
  var app = playing()
  _ = press(edit app, "{to_next_year.repeat(2)}\t\t[[h")
  expect app.page == :history(0, 1)
  expect press(edit app, "r").contains("Year 1 in the Petanu")
  _ = press(edit app, "{right}h")
  expect app.page == :history(1, 0)
}

test "a past year's map has that year's troubles" {
  var app = App.new(priest.finished(:oos))
  expect press(edit app, "[").lines()[1] == "Then: drought, 25% less water"
  expect press(edit app, "[").lines()[1]
    == "Then: quota of 1 Nonstop (has {app.game.past[5].planting(:nonstop)})"
  expect press(edit app, "[[").lines()[1] == "Then: March outbreak at Batuan"

  app = playing(:ayung)
  expect press(edit app, to_next_year).contains("Now: quota of 3 Nonstop (has 15)")
  expect press(edit app, "[").lines()[1] == "Then: quota of 3 Nonstop (has 11)"
}

test "troubles are announced a year ahead" {
  expect screen_after(to_next_year).contains("Now: calm  Next year: March outbreak at Pejeng")
  var app = playing(:ayung)
  expect press(edit app, "").contains("Now: quota of 3 Nonstop (has 11)")
}

test "both years' troubles are shown in full, even the longest" {
  var app = App.new(priest.every_month(:ayung)[7 * 12])
  (columns, title) = each((80, "Next"), (84, "Next"), (85, "Next year"))
  expect press(edit app, "", (columns, 24)).lines()[1]
    == "Now: drought, 25% less water  {title}: March outbreak at Petang, quota of 1 Nonstop"
}

test "the map and every panel fit on 80 by 24, in every year of every valley" {
  for game in priest.every_month(each(Chapter.all)) {
    // A weir's panel is longest in January, and a village's once it has pledged for next year.
    if game.month > 1 { continue }
    for selected, site in game.valley().sites {
      if (site.place is :weir(_)) != (game.month == 0) { continue }
      var app = App { game, selected }
      if site.place is :village(at) { expect app.game.persuade(at, :nonstop) }
      expect not press(edit app, "").contains("…")
    }
  }
}

test "the reports and history of a whole game fit on 80 by 24" {
  var game = Game.new(each(Chapter.all))
  if each(false, true) {
    game = priest.finished(game.chapter)
  } else {
    priest.play_to_end(edit game)
  }

  var app = App.new(game)
  for year in 0..app.game.past.size {
    app.page = :report(year)
    expect not press(edit app, "").contains("…")
    for village in 0..app.game.pledges.size {
      app.page = :history(year, village)
      expect not press(edit app, "").contains("…")
      app.open_past_map(year, village)
      expect not press(edit app, "m").contains("…")
    }
  }
}

test "a new game opens with its briefing, and the help fits on the screen" {
  var app = App.new(Game.new(each(Chapter.all)))
  briefing = press(edit app, "")
  expect briefing.contains("Hold {app.game.chapter.goal().festivals} festivals")
  goal = app.game.chapter.goal()
  expect squeezed(briefing).contains(
    "in {app.game.chapter.years} years. A year earns one if the valley keeps {goal.average} "
      + "baskets a field, and no village has under {goal.poorest}."
  )
  help = press(edit app, "?")
  expect help.contains("the neighbors.") and not (briefing + help).contains("…")
  expect press(edit app, "\r").contains("? help  q quit")
}

test "the map's key line has every key at any width, and the help has w and f" {
  var app = playing()
  columns = each(80, 94, 95, 200)
  expect press(edit app, "", (columns, 24)).lines()[23]
    == if columns < 95 {
      "←↑↓→  <> weir  w plan  f forecast  p persuade  spc/y play  m map  ? help  q quit"
    } else {
      "←↑↓→ pick  <> weir  w plan  f forecast  p persuade  space month  y year  m maps  ? help  q quit"
    }

  help = squeezed(press(edit app, "?"))
  expect help.contains("w Plan each weir's months") and help.contains("f Forecast this year's")
}

test "winning a valley leads to the next, and the last to a new campaign" {
  var app = playing()
  for (offer, next) in [
    ("go on to the Oos", Chapter.oos),
    ("go on to the Ayung", :ayung),
    ("begin a new campaign", :petanu),
  ] {
    priest.play_to_end(edit app.game)
    app = App.new(app.game)
    expect press(edit app, "").contains("n {offer}")
    _ = press(edit app, "n\r")
    expect app.game == Game.new(next)
  }
}

test "a lost valley can be looked at and tried again, but not played on" {
  var app = playing()
  expect press(edit app, to_next_year.repeat(3) + "r").contains("the valley is lost")
  lost = copy app.game
  expect press(edit app, "\r y<]\tp1").contains("Looking back at year 3")
  expect app.game == lost
  _ = press(edit app, "n\r")
  expect app.game == Game.new(:petanu)
}

test "a game isn't given up without asking" {
  expect screen_after("  n").contains("start the Petanu again")
  expect screen_after("  n{escape}") == screen_after("  ")
}

const any_keys: List<Text> = [up, down, right, left, to_report] + [
  "\t", "\r", "<", ">", "p2", "p5", "p0", " ", "m", "[", "]", "h", "r", "n", "?", "w", "f", "0",
  "u",
]

test "no keys can break the game or its screen" (chapter: Chapter, choices: [u8; 24]) {
  var app = playing(chapter)
  keys = choices.map(choice => any_keys[choice % any_keys.size]).join("")
  expect not press(edit app, keys).contains("…")
}

test "the keys do the same on a terminal that's too small" (
  choices: [u8; 24],
  columns: u8,
  rows: u8,
) {
  var small = playing(), large = playing()
  keys = choices.map(choice => any_keys[choice % any_keys.size]).join("")
  _ = press(edit small, keys, (columns % 80, rows % 24))
  _ = press(edit large, keys)
  expect small == large
}

test "q and Ctrl-C quit while the months are running" {
  var app = playing(), session = ui.Session.new((80, 24))
  session.send_keys(each("yq", "y{ctrl_c}"))
  _ = render(edit session, edit app)
  expect session.has_quit()
}

test "a terminal that cuts Manuaba's reason short says that it's too small" {
  var app = playing()
  screen = press(edit app, "{to_next_year}\t\t\t\t\t", (60, 18))
  expect screen.contains("Manuaba  8 fields") and screen.contains("Needs 80 by 24")
}
