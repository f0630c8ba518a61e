// The dialog that asks before a game is given up for a new one.
import extra/term_ui as ui
import ./app { App }
import ./keys
import ./words

pub fn show(edit app: App) {
  ui.dialog("new game", "New game", () => {
    ui.text("Do you want to {words.new_game(app.game)}? This game and its history will be gone.")
    ui.label("")
    keys.show([("enter", "yes"), ("esc", "no")])
    if ui.is_pressed(:enter) { app.start_new_game() }
    if keys.closes_dialog(opened_by: 'n') { app.page = :map }
  })
}
