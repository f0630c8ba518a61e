// What the map draws: names, terraces, streams and a village's neighbors. The figures on each map
// are in layers.tests, and the colors in palette.tests.
import ./chapter { Chapter }
import ./player { frame_after, playing, press, screen_after }

test "the map names every village and its calendar, on small and large screens" {
  var app = playing(each(Chapter.all))
  screen = press(edit app, "", each((80, 24), (100, 30), (240, 70)))
  for village in app.game.valley().villages {
    expect screen.contains("{village.name} {village.first_calendar.title[..1]}")
  }
}

test "Space plays a month, and the terraces flood, ripen and lie fallow" {
  expect screen_after("").contains("January, year 1 of 6")
  expect not screen_after("").contains("¥¥¥¥") and screen_after("   ").contains("¥¥¥¥")
  expect screen_after("   ").contains("April")
}

test "a closed branch is drawn dry, and the other full" {
  expect screen_after("<<<").contains("━10▲0┈") and screen_after(">>>>>>>").contains("┈0▲10━")
}

test "picking a village underlines its neighbors, and no others" {
  var app = playing(each(Chapter.all))
  villages = copy app.game.valley().villages
  for village in villages {
    app.selected = village.site
    frame = frame_after(edit app, "")
    underlined = frame.runs().join([]).filter(part => part.style.underline).map(part => part.text)
    expect underlined.sorted() == village.neighbors.map(other => villages[other].name).sorted()
  }
}
