// The main page, with the heading, the map and its panel, and the keys that play the game.
import extra/term_ui as ui
import ./app { App }
import ./heading
import ./keys { is_typed, key_line }
import ./layers
import ./map
import ./palette { run, strong }
import ./panel
import ./widgets { line, line_that_fits }
import ./words

const panel_columns = 29
const running_month = 180ms

pub fn show(edit app: App) {
  show_without_handling_keys(app)
  handle_keys(edit app)
}

// This is also what lies behind a dialog.
pub fn show_without_handling_keys(app: App) {
  heading.show(app.game, app.lens)
  ui.row(height: :fill, gap: 1, () => {
    ui.canvas((edit frame) => map.draw(edit frame, app.game, app.lens, app.selected))
    ui.column(
      width: :fixed(panel_columns),
      () => panel.show(app.game, app.lens.past_year, app.selected),
    )
  })

  line(if app.notice.is_empty() { layers.legend(app.lens) } else { [run(app.notice, strong)] })
  show_key_line(app)
}

fn show_key_line(app: App) {
  if app.game.status() is :playing {
    line_that_fits(() => key_line(playing_keys), () => key_line(brief_playing_keys))
  } else {
    next = words.new_game(app.game)
    keys.show([
      ("n", next),
      ("[]", "years"),
      ("m", "maps"),
      ("h", "history"),
      ("?", "help"),
      ("q", "quit"),
    ])
  }
}

const playing_keys: [(Str, Str); 10] = [
  ("←↑↓→", "pick"),
  ("<>", "weir"),
  ("w", "plan"),
  ("f", "forecast"),
  ("p", "persuade"),
  ("space", "month"),
  ("y", "year"),
  ("m", "maps"),
  ("?", "help"),
  ("q", "quit"),
]

// The same keys, in 80 columns.
const brief_playing_keys: [(Str, Str); 9] = [
  ("←↑↓→", ""),
  ("<>", "weir"),
  ("w", "plan"),
  ("f", "forecast"),
  ("p", "persuade"),
  ("spc/y", "play"),
  ("m", "map"),
  ("?", "help"),
  ("q", "quit"),
]

fn handle_keys(edit app: App) {
  if keys.arrow() is some(direction) { app.select_site_toward(direction) }
  if ui.is_pressed(:tab) { app.select_next_site() }
  if keys.turn() is some(tenths) { app.turn_weir(tenths) }
  if is_typed('p') { app.begin_persuading() }
  if is_typed('w') { app.open_plan() }
  if is_typed('f') { app.open_forecast() }
  if is_typed('m') { app.next_layer() }
  if is_typed('[') { app.look_at(app.lens.year(app.game) - 1) }
  if is_typed(']') { app.look_at(app.lens.year(app.game) + 1) }
  if is_typed('r') { app.open_report() }
  if is_typed('h') { app.open_history() }
  if is_typed('g') { app.page = :briefing }
  if is_typed('n') { app.page = :new_game }
  if is_typed('u') { app.take_back_month() }
  if is_typed('y') { app.is_running = app.game.status() is :playing }
  if is_typed(' ') or (app.is_running and ui.every("month", running_month)) { app.next_month() }
}
