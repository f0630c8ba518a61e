// A Session runs the view with no terminal.
import ./chapter { Chapter }

// Returns the text on the screen after these keys are typed.
fn press(edit app: App, keys: Str, size: (Int, Int) = (80, 24)) -> Text {
  var session = ui.Session.new(size)
  session.send_keys(keys, uses_alt: false)
  session.render((edit provider) => with ui.View = edit provider { show(edit app) }).text()
}

fn playing(chapter: Chapter = :petanu) -> App { App.new(Game.new(chapter)) }

fn screen_after(keys: Str) -> Text {
  var app = playing()
  press(edit app, keys)
}

test "the map names every village and its calendar, on small and large screens" {
  var app = playing(each(Chapter.all))
  screen = press(edit app, "", each((80, 24), (100, 30), (240, 70)))
  for village in app.game.valley().villages {
    expect screen.contains("{village.name} {village.first_calendar.title[..1]}")
  }
}

test "Space plays a month, and the terraces flood, ripen and lie fallow" {
  expect screen_after("").contains("January, year 1 of 6")
  expect not screen_after("").contains("¥¥¥¥") and screen_after("   ").contains("¥¥¥¥")
  expect screen_after("   ").contains("April")
}

test "a screen of any size can be drawn" {
  var app = playing(each(Chapter.all))
  expect press(edit app, " ", (each(0, 1, 9, 31, 45), each(0, 1, 5, 12))) succeeds
}
