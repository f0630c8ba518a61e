// Helpers for tests that type keys and read the screen. A Session runs the view with no terminal.
import extra/term_ui as ui
import ./app { App }
import ./view

// Returns the text on the screen after these keys are typed.
pub fn press(edit app: App, keys: Str, size: (Int, Int) = (80, 24)) -> Text {
  var session = ui.Session.new(size)
  session.send_keys(keys, uses_alt: false)
  session.render((edit provider) => with ui.View = edit provider { view.show(edit app) }).text()
}

// Returns the panel's words, with its line breaks as spaces.
pub fn panel_words(screen: Str) -> Text {
  rows = screen.lines()
    .map(row => row.char_list().last_items(max(row.char_count() - 51, 0)).map(c => "{c}").join(""))
  rows.join(" ").words().list().join(" ")
}
