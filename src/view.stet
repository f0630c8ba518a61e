// What the screen shows, and what each key does.
import extra/term_ui as ui
import ./app { App, Direction }
import ./calendar { month_names }
import ./game { Game }
import ./map
import ./palette { run, strong }
import ./panel

const panel_columns = 29

// This runs again after every key or timer, so the state changes only inside a handler.
pub fn show(edit app: App) {
  show_heading(app.game)
  ui.row(height: :fill, gap: 1, () => {
    ui.canvas((edit frame) => map.draw(edit frame, app.game, app.selected))
    ui.column(width: :fixed(panel_columns), () => panel.show(app.game, app.selected))
  })

  if arrow() is some(direction) { app.move(direction) }
  if ui.is_pressed(:tab) { app.select_next() }
  if is_typed('<') or is_typed(',') { app.turn_weir(1) }
  if is_typed('>') or is_typed('.') { app.turn_weir(-1) }
  if ui.is_pressed(:char(' '), help: "month") { app.next_month() }
  if ui.is_pressed(:char('q'), help: "quit") { ui.quit() }
  ui.key_help()
}

fn show_heading(game: Game) {
  date = "{month_names[game.month]}, year {game.past.size + 1} of {game.chapter.years}"
  ui.styled_text([run("{game.chapter.title} valley", strong), run("  {date}")], wraps: false)
}

fn is_typed(key: Char) -> Bool { ui.is_pressed(:char(key)) }

fn arrow() -> Direction? {
  if ui.is_pressed(:left) { return :left }
  if ui.is_pressed(:right) { return :right }
  if ui.is_pressed(:up) { return :up }
  if ui.is_pressed(:down) { return :down }
  none
}
