// What the screen shows, and what each key does.
import extra/term_ui as ui
import ./app { App }
import ./calendar { month_names }
import ./game { Game }
import ./map
import ./palette { run, strong }

// This runs again after every key or timer, so the state changes only inside a handler.
pub fn show(edit app: App) {
  show_heading(app.game)
  ui.canvas((edit frame) => map.draw(edit frame, app.game))
  if ui.is_pressed(:char(' '), help: "month") { app.next_month() }
  if ui.is_pressed(:char('q'), help: "quit") { ui.quit() }
  ui.key_help()
}

fn show_heading(game: Game) {
  date = "{month_names[game.month]}, year {game.past.size + 1} of {game.chapter.years}"
  ui.styled_text([run("{game.chapter.title} valley", strong), run("  {date}")], wraps: false)
}
