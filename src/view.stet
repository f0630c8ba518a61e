// What the screen shows, and what each key does.
import extra/term_ui as ui
import ./app { App }
import ./calendar { Calendar, Month }
import ./game { Game }
import ./guide
import ./keys { is_typed }
import ./map
import ./map_page
import ./persuasion
import ./planner
import ./records
import ./warnings
import ./widgets
import ./words

// This runs again after every key or timer, so the state changes only inside a handler.
pub fn show(edit app: App) {
  ui.intercept_keys(event => {
    app.notice.clear()

    // Any key stops the months from running, and one that would play more does only that.
    replace(edit app.is_running, false) and event is :key(:char(' ' | 'y'), _)
  })

  ui.with_size((columns, rows) => {
    show_current_page(edit app)
    warnings.show(app, columns, rows)
  })

  if is_typed('?') { app.page = :help }
  if is_typed('q') { ui.quit() }
}

fn show_current_page(edit app: App) {
  match app.page {
    :map => map_page.show(edit app)
    :briefing => {
      show_briefing(app.game)
      keys.show([("enter", "map"), ("?", "help"), ("q", "quit")])
      if keys.closes_page() { app.page = :map }
    }
    :help => {
      widgets.page(() => guide.show_help())
      keys.show([("enter", "map"), ("q", "quit")])
      if keys.closes_page() { app.page = :map }
    }
    :new_game => {
      map_page.show_without_handling_keys(app)
      confirm_new_game(edit app)
    }
    :persuasion(village) => {
      map_page.show_without_handling_keys(app)
      show_persuasion(edit app, village)
    }
    :plan(weir, month) => {
      widgets.page(() => planner.show(app.game, weir, month))
      keys.show([
        ("enter", "map"),
        ("←↑↓→", "pick"),
        ("<>", "west/east"),
        ("0", "usual"),
        ("f", "forecast"),
        ("?", "help"),
        ("q", "quit"),
      ])
      handle_plan_keys(edit app, weir, month)
    }
    :forecast => {
      widgets.page(() => records.show_forecast(app.game))
      keys.show([("enter", "map"), ("w", "plan"), ("?", "help"), ("q", "quit")])
      if is_typed('w') { app.open_plan() }
      if keys.closes_page() { app.page = :map }
    }
    :report(year) => {
      widgets.page(() => records.show_report(app.game, year))
      keys.show([("enter", "map"), ("←→", "years"), ("h", "history"), ("q", "quit")])
      if is_typed('h') { app.page = :history(year, 0) }
      handle_record_keys(edit app)
    }
    :history(year, village) => {
      widgets.page(() => records.show_history(app.game, year, village))
      keys.show([
        ("enter", "map"),
        ("←↑↓→", "pick"),
        ("m", "that year's map"),
        ("r", "its report"),
        ("q", "quit"),
      ])
      if is_typed('m') { app.open_past_map(year, village) }
      if is_typed('r') { app.page = :report(year) }
      handle_record_keys(edit app)
    }
  }
}

// A picture fills whatever room the words leave.
fn show_briefing(game: Game) {
  ui.column(padding: (1, 0), () => guide.show_briefing(game))
  ui.label("")
  ui.canvas((edit frame) => map.draw_landscape(edit frame))
}

fn handle_plan_keys(edit app: App, weir: Size, month: Month?) {
  if keys.arrow() is some(direction) { app.move_cursor(direction) }
  if keys.turn() is some(tenths) { app.turn_share(weir, month, tenths) }
  if is_typed('0') and month is some(own) { app.game.set_own_share(weir, own, none) }
  if is_typed('f') { app.open_forecast() }
  if keys.closes_page() { app.page = :map }
}

// Space does nothing here, so that holding it down doesn't run past New Year.
fn handle_record_keys(edit app: App) {
  if keys.arrow() is some(direction) { app.browse(direction) }
  if keys.closes_page() { app.page = :map }
}

fn show_persuasion(edit app: App, village: Size) {
  title = "Persuade {app.game.valley().villages[village].name}"

  // If it were narrower, the panel's harvests would show beside its rows without their calendars.
  ui.dialog("persuasion", title, width: :fill, () => {
    persuasion.show(app.game, village)
    for at, calendar in Calendar.all {
      if is_typed(Char(u8('1' + at))) { app.persuade(village, calendar) }
    }

    if is_typed('0') { app.persuade(village, none) }
    if keys.closes_dialog(opened_by: 'p') { app.page = :map }
  })
}

fn confirm_new_game(edit app: App) {
  ui.dialog("new game", "New game", () => {
    ui.text("Do you want to {words.new_game(app.game)}? This game and its history will be gone.")
    ui.label("")
    keys.show([("enter", "yes"), ("esc", "no")])
    if ui.is_pressed(:enter) { app.start_new_game() }
    if keys.closes_dialog(opened_by: 'n') { app.page = :map }
  })
}
