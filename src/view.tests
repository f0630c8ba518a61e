// A Session runs the view with no terminal.
import ./chapter { Chapter }

// Returns the text on the screen after these keys are typed.
fn press(edit app: App, keys: Str, size: (Int, Int) = (80, 24)) -> Text {
  var session = ui.Session.new(size)
  session.send_keys(keys, uses_alt: false)
  session.render((edit provider) => with ui.View = edit provider { show(edit app) }).text()
}

fn playing(chapter: Chapter = :petanu) -> App { App.new(Game.new(chapter)) }

fn screen_after(keys: Str) -> Text {
  var app = playing()
  press(edit app, keys)
}

test "the map names every village and its calendar, on small and large screens" {
  var app = playing(each(Chapter.all))
  screen = press(edit app, "", each((80, 24), (100, 30), (240, 70)))
  for village in app.game.valley().villages {
    expect screen.contains("{village.name} {village.first_calendar.title[..1]}")
  }
}

test "Space plays a month, and the terraces flood, ripen and lie fallow" {
  expect screen_after("").contains("January, year 1 of 6")
  expect not screen_after("").contains("¥¥¥¥") and screen_after("   ").contains("¥¥¥¥")
  expect screen_after("   ").contains("April")
}

test "a screen of any size can be drawn" {
  var app = playing(each(Chapter.all))
  expect press(edit app, " ", (each(0, 1, 9, 31, 45), each(0, 1, 5, 12))) succeeds
}

// Returns the panel's words, with its line breaks as spaces.
fn panel_words(screen: Str) -> Text {
  rows = screen.lines()
    .map(row => row.char_list().last_items(max(row.char_count() - 51, 0)).map(c => "{c}").join(""))
  rows.join(" ").words().list().join(" ")
}

test "the arrows reach every village and weir" {
  var app = playing(each(Chapter.all)), reached: List<Size> = [0], next = 0
  while next < reached.size {
    for direction in Direction.all {
      app.selected = reached[next]
      app.move(direction)
      reached.push_unique(app.selected)
    }

    next += 1
  }

  expect reached.size == app.game.valley().sites.size
}

test "a weir turns a tenth at a time, as far as closing a branch" {
  expect screen_after("").contains("7▲3") and screen_after(">").contains("6▲4")
  expect screen_after("<<<<<").contains("10▲0") and screen_after(">>>>>>>>>").contains("0▲10")
  expect panel_words(screen_after("")).contains("Jan 210/48 !90/136")
  expect panel_words(screen_after(">>>>>")).contains("Jan 60/48 240/136")
}

test "water that's sent one way is missing the other way" {
  expect screen_after("\t").contains("Sebatu  12 fields, flooded")
  expect screen_after("\t").contains("Water 48 of 48")
  expect screen_after(">>>>>>\t").contains("Water 30 of 48")
}

test "every village says whom it copied, with the harvests that it compared" {
  var app = playing(each(Chapter.all))
  _ = press(edit app, " ".repeat(12))
  villages = copy app.game.valley().villages
  harvests = app.game.past[0].farms.map(farm => farm.crop.harvested)
  for at, village in villages {
    app.selected = village.site
    shown = panel_words(press(edit app, ""))
    best = village.neighbors.map(other => harvests[other]).max() else 0
    if best > harvests[at] {
      expect village.neighbors.any(
        other => harvests[other] == best
          and shown.contains(
            "{villages[other].name}, its best neighbor in year 1: {best} a field to its own {harvests[at]}."
          )
      )
    } else {
      expect shown.contains("no neighbor beat its {harvests[at]} a field.")
    }
  }
}

test "p offers the calendars, and a digit takes the village's pledge" {
  expect screen_after("\tp").contains("Persuade Sebatu")
  screen = screen_after("\tp3")
  expect screen.contains("Sebatu L") and screen.contains("★L") and screen.contains("★★☆")
  expect screen.contains("Sebatu will plant Late in year 1.")
  expect screen_after("\tp3p0").contains("Sebatu E") and screen_after("\tp3p0").contains("★★★")
  expect screen_after("\tp\x1b") == screen_after("\t")
}

test "a pledge after January is for the next year" {
  screen = screen_after(" \tp3")
  expect screen.contains("Sebatu E") and screen.contains("Pledged Late next year")
}

test "a fourth village refuses, and the notice goes at the next key" {
  four = "\tp5\tp5\tp5\t\tp5"
  expect screen_after(four).contains("Only 3 villages") and screen_after(four).contains("Manuaba M")
  expect not screen_after("{four}\t").contains("Only 3 villages")
}

test "a key for the wrong kind of place says what to choose" {
  expect screen_after("p").contains("Choose a village")
  expect screen_after("\t<").contains("Choose a weir")
}

test "m goes round the maps" {
  expect screen_after("").contains("dry") and screen_after("m").contains("45/48")
  expect screen_after("mm").contains("6%") and screen_after("mmm").contains("Calendars")
  expect screen_after("mmmmm") == screen_after("")
}

test "[ and ] show the maps of past years, and stop at both ends" {
  var app = playing()
  now = press(edit app, " ".repeat(25) + "\t")
  expect press(edit app, "[[[").contains("Looking back at year 1")
  expect press(edit app, "")
    .contains("Harvested {app.game.past[0].farms[0].crop.harvested} a field")

  // In the second year, Kedisan switched to Manuaba's calendar.
  expect press(edit app, "]mmm").contains("=Manuaba")
  expect press(edit app, "]]") == now
}
