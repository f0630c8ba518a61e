// Helpers that start a game and type keys at it. A Session runs the view with no terminal.
import extra/term_ui as ui
import extra/tui { Frame }
import ./app { App }
import ./chapter { Chapter }
import ./game { Game }
import ./view

pub const up = "\x1b[A"
pub const down = "\x1b[B"
pub const right = "\x1b[C"
pub const left = "\x1b[D"
pub const escape = "\x1b"
pub const ctrl_c = "\x03"

// Space does nothing on a report, so from any month this plays just the rest of the year.
pub const to_report = " ".repeat(12)

// The same, and then Enter to close the report.
pub const to_next_year = to_report + "\r"

// Returns a new game on its map, with the named village picked, or else the first weir.
pub fn playing(chapter: Chapter = :petanu, picked: Str? = none) -> App {
  var app = App { game: Game.new(chapter) }
  if picked is some(name) { pick(edit app, name) }
  app
}

// Picks a village without typing a key.
pub fn pick(edit app: App, name: Str) {
  valley = app.game.valley()
  app.selected = valley.villages[valley.village_named(name)].site
}

// Handles the session's keys and timers, and returns the screen.
pub fn render(edit session: ui.Session, edit app: App) -> Frame {
  session.render((edit provider) => with ui.View = edit provider { view.show(edit app) })
}

// Returns the screen after these keys are typed.
pub fn frame_after(edit app: App, keys: Str, size: (Int, Int) = (80, 24)) -> Frame {
  var session = ui.Session.new(size)
  session.send_keys(keys, uses_alt: false)
  render(edit session, edit app)
}

// Returns just its text.
pub fn press(edit app: App, keys: Str, size: (Int, Int) = (80, 24)) -> Text {
  frame_after(edit app, keys, size).text()
}

// Returns that text for a new game in the Petanu.
pub fn screen_after(keys: Str) -> Text {
  var app = playing()
  press(edit app, keys)
}

const any_keys: List<Text> = [up, down, right, left, to_report] + [
  "\t", "\r", "<", ">", "p2", "p5", "p0", " ", "m", "[", "]", "h", "r", "n", "?", "w", "f", "0",
  "u",
]

// Turns generated numbers into keys, from among those that any page takes.
pub fn keys_for(choices: [u8]) -> Text {
  choices.map(choice => any_keys[choice % any_keys.size]).join("")
}
