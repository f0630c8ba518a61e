// Shows the current page, and takes the keys that work on all of them. Each page and dialog has its
// own module, which draws it and takes the rest of its keys.
import extra/term_ui as ui
import ./app { App }
import ./guide
import ./keys { is_typed }
import ./map_page
import ./new_game
import ./persuasion
import ./planner
import ./records
import ./warnings

// This runs again after every key or timer, so the state changes only inside a handler.
pub fn show(edit app: App) {
  ui.intercept_keys(event => {
    app.notice.clear()

    // Any key stops the months from running, and one that would play more does only that.
    was_running = replace(edit app.is_running, false)
    was_running and event is :key(:char(' ' | 'y'), _)
  })

  ui.with_size((columns, rows) => {
    show_current_page(edit app)
    warnings.show(app, columns, rows)
  })

  // These get no keys while a dialog is open, so a `q` that closes one doesn't also quit.
  if is_typed('?') { app.page = :help }
  if is_typed('q') { ui.quit() }
}

fn show_current_page(edit app: App) {
  match app.page {
    :map => map_page.show(edit app)
    :briefing => guide.show_briefing(edit app)
    :help => guide.show_help(edit app)
    :new_game => {
      map_page.show_without_handling_keys(app)
      new_game.show(edit app)
    }
    :persuasion(village) => {
      map_page.show_without_handling_keys(app)
      persuasion.show(edit app, village)
    }
    :plan(weir, month) => planner.show(edit app, weir, month)
    :forecast => records.show_forecast(edit app)
    :report(year) => records.show_report(edit app, year)
    :history(year, village) => records.show_history(edit app, year, village)
  }
}
