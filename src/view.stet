// What the screen shows, and what each key does.
import extra/term_ui as ui
import ./app { App }
import ./calendar { Calendar }
import ./guide
import ./keys { is_typed }
import ./map_page
import ./persuasion
import ./planner
import ./records
import ./warnings
import ./words

// This runs again after every key or timer, so the state changes only inside a handler.
pub fn show(edit app: App) {
  ui.intercept_keys(event => {
    app.notice.clear()

    // Any key stops the months from running, and one that would play more does only that.
    replace(edit app.is_running, false) and event is :key(:char(' ' | 'y'), _)
  })

  ui.with_size((columns, rows) => {
    show_current_page(edit app)
    warnings.show(app, columns, rows)
  })

  if is_typed('?') { app.page = :help }
  if is_typed('q') { ui.quit() }
}

fn show_current_page(edit app: App) {
  match app.page {
    :map => map_page.show(edit app)
    :briefing => guide.show_briefing(edit app)
    :help => guide.show_help(edit app)
    :new_game => {
      map_page.show_without_handling_keys(app)
      confirm_new_game(edit app)
    }
    :persuasion(village) => {
      map_page.show_without_handling_keys(app)
      show_persuasion(edit app, village)
    }
    :plan(weir, month) => planner.show(edit app, weir, month)
    :forecast => records.show_forecast(edit app)
    :report(year) => records.show_report(edit app, year)
    :history(year, village) => records.show_history(edit app, year, village)
  }
}

fn show_persuasion(edit app: App, village: Size) {
  title = "Persuade {app.game.valley().villages[village].name}"

  // If it were narrower, the panel's harvests would show beside its rows without their calendars.
  ui.dialog("persuasion", title, width: :fill, () => {
    persuasion.show(app.game, village)
    for at, calendar in Calendar.all {
      if is_typed(Char(u8('1' + at))) { app.persuade(village, calendar) }
    }

    if is_typed('0') { app.persuade(village, none) }
    if keys.closes_dialog(opened_by: 'p') { app.page = :map }
  })
}

fn confirm_new_game(edit app: App) {
  ui.dialog("new game", "New game", () => {
    ui.text("Do you want to {words.new_game(app.game)}? This game and its history will be gone.")
    ui.label("")
    keys.show([("enter", "yes"), ("esc", "no")])
    if ui.is_pressed(:enter) { app.start_new_game() }
    if keys.closes_dialog(opened_by: 'n') { app.page = :map }
  })
}
