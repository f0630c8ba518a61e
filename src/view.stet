// What the screen shows, and what each key does.
import extra/term_ui as ui
import extra/tui { Run }
import ./app { App }
import ./calendar { Calendar, Month, month_names }
import ./game { Game, pledges_a_year }
import ./guide
import ./keys { is_typed, key_line }
import ./layers
import ./map
import ./palette { bad, faint, plain, run, strong }
import ./panel
import ./persuasion
import ./planner
import ./records
import ./troubles { Troubles }
import ./widgets { line, line_that_fits }
import ./words

// The smallest terminal that every page fits on.
const least_columns = 80
const least_rows = 24

const panel_columns = 29
const running_month = 180ms

// This runs again after every key or timer, so the state changes only inside a handler.
pub fn show(edit app: App) {
  ui.intercept_keys(event => {
    app.notice.clear()

    // Any key stops the months from running, and one that would play more does only that.
    replace(edit app.is_running, false) and event is :key(:char(' ' | 'y'), _)
  })

  ui.with_size((columns, rows) => {
    show_current_page(edit app)
    show_warnings(app, columns, rows)
  })

  if is_typed('?') { app.page = :help }
  if is_typed('q') { ui.quit() }
}

fn show_current_page(edit app: App) {
  match app.page {
    :map => {
      show_valley(app)
      handle_map_keys(edit app)
    }
    :briefing => {
      show_briefing(app.game)
      keys.show([("enter", "map"), ("?", "help"), ("q", "quit")])
      if keys.closes_page() { app.page = :map }
    }
    :help => {
      widgets.page(() => guide.show_help())
      keys.show([("enter", "map"), ("q", "quit")])
      if keys.closes_page() { app.page = :map }
    }
    :new_game => {
      show_valley(app)
      confirm_new_game(edit app)
    }
    :persuasion(village) => {
      show_valley(app)
      show_persuasion(edit app, village)
    }
    :plan(weir, month) => {
      widgets.page(() => planner.show(app.game, weir, month))
      keys.show([
        ("enter", "map"),
        ("←↑↓→", "pick"),
        ("<>", "west/east"),
        ("0", "usual"),
        ("f", "forecast"),
        ("?", "help"),
        ("q", "quit"),
      ])
      handle_plan_keys(edit app, weir, month)
    }
    :forecast => {
      widgets.page(() => records.show_forecast(app.game))
      keys.show([("enter", "map"), ("w", "plan"), ("?", "help"), ("q", "quit")])
      if is_typed('w') { app.open_plan() }
      if keys.closes_page() { app.page = :map }
    }
    :report(year) => {
      widgets.page(() => records.show_report(app.game, year))
      keys.show([("enter", "map"), ("←→", "years"), ("h", "history"), ("q", "quit")])
      if is_typed('h') { app.page = :history(year, 0) }
      handle_record_keys(edit app)
    }
    :history(year, village) => {
      widgets.page(() => records.show_history(app.game, year, village))
      keys.show([
        ("enter", "map"),
        ("←↑↓→", "pick"),
        ("m", "that year's map"),
        ("r", "its report"),
        ("q", "quit"),
      ])
      if is_typed('m') { app.open_past_map(year, village) }
      if is_typed('r') { app.page = :report(year) }
      handle_record_keys(edit app)
    }
  }
}

// These float over any page or dialog, at the top and the bottom so that neither hides the other.
fn show_warnings(app: App, columns: Size, rows: Size) {
  style = palette.white.on(palette.alarm)
  if app.save_failure is some(reason) {
    ui.overlay(:top_right, () => ui.label(" Not saved: {reason} ", style: style))
  }

  if columns < least_columns or rows < least_rows {
    needs = "Needs {least_columns} by {least_rows}"
    padded = " {needs} "
    ui.overlay(
      :bottom_right,
      () => ui.text(if padded.size <= columns { padded } else { needs }, style: style),
    )
  }
}

fn show_valley(app: App) {
  show_heading(app.game, app.lens.past_year)
  ui.row(height: :fill, gap: 1, () => {
    ui.canvas((edit frame) => map.draw(edit frame, app.game, app.lens, app.selected))
    ui.column(
      width: :fixed(panel_columns),
      () => panel.show(app.game, app.lens.past_year, app.selected),
    )
  })

  line(if app.notice.is_empty() { layers.legend(app.lens) } else { [run(app.notice, strong)] })
  if app.game.status() is :playing {
    line_that_fits(() => key_line(map_keys), () => key_line(brief_map_keys))
  } else {
    next = words.new_game(app.game)
    keys.show([
      ("n", next),
      ("[]", "years"),
      ("m", "maps"),
      ("h", "history"),
      ("?", "help"),
      ("q", "quit"),
    ])
  }
}

const map_keys: [(Str, Str); 10] = [
  ("←↑↓→", "pick"),
  ("<>", "weir"),
  ("w", "plan"),
  ("f", "forecast"),
  ("p", "persuade"),
  ("space", "month"),
  ("y", "year"),
  ("m", "maps"),
  ("?", "help"),
  ("q", "quit"),
]

// The same keys, in 80 columns.
const brief_map_keys: [(Str, Str); 9] = [
  ("←↑↓→", ""),
  ("<>", "weir"),
  ("w", "plan"),
  ("f", "forecast"),
  ("p", "persuade"),
  ("spc/y", "play"),
  ("m", "map"),
  ("?", "help"),
  ("q", "quit"),
]

// A picture fills whatever room the words leave.
fn show_briefing(game: Game) {
  ui.column(padding: (1, 0), () => guide.show_briefing(game))
  ui.label("")
  ui.canvas((edit frame) => map.draw_landscape(edit frame))
}

fn show_heading(game: Game, past_year: Size?) {
  date = past_year.map(year => "Looking back at year {year + 1}")
    else "{month_names[game.month]}, year {game.past.size + 1}"
  persuasions = if game.has_year_to_plan() { game.pledges_left() } else { 0 }
  line([
    run("{game.chapter.title} valley", strong),
    run("  {date} of {game.chapter.years}"),
    run("  Persuasions ", faint),
    run("★".repeat(persuasions) + "☆".repeat(pledges_a_year - persuasions)),
    run("  Festivals ", faint),
    run(
      "●".repeat(game.festivals()) + "○".repeat(game.chapter.goal().festivals - game.festivals())
    ),
  ])

  line_that_fits(
    () => outlook(game, past_year, "Next year"),
    () => outlook(game, past_year, "Next"),
  )
}

// The troubles of the year on the map, and of the next if that's still to come.
fn outlook(game: Game, past_year: Size?, next_title: Str) -> List<Run> {
  year = past_year else game.past.size
  var runs = announcement(game, year, if past_year is none { "Now" } else { "Then" })
  if game.troubles(year).quota > 0 {
    runs.push(run(" (has {game.year(year).planting(:nonstop)})"))
  }

  if past_year is none and year + 1 < game.chapter.years {
    runs += announcement(game, year + 1, "  {next_title}")
  }

  runs
}

fn announcement(game: Game, year: Size, title: Str) -> List<Run> {
  troubles = game.troubles(year)
  [
    run("{title}: ", faint),
    run(words.troubles(troubles), if troubles == Troubles {} { plain } else { bad }),
  ]
}

fn handle_map_keys(edit app: App) {
  if keys.arrow() is some(direction) { app.move(direction) }
  if ui.is_pressed(:tab) { app.select_next() }
  if keys.turn() is some(tenths) { app.turn_weir(tenths) }
  if is_typed('p') { app.begin_persuading() }
  if is_typed('w') { app.open_plan() }
  if is_typed('f') { app.open_forecast() }
  if is_typed('m') { app.next_layer() }
  if is_typed('[') { app.look_at(app.shown_year() - 1) }
  if is_typed(']') { app.look_at(app.shown_year() + 1) }
  if is_typed('r') { app.open_report() }
  if is_typed('h') { app.open_history() }
  if is_typed('g') { app.page = :briefing }
  if is_typed('n') { app.page = :new_game }
  if is_typed('u') { app.take_back_month() }
  if is_typed('y') { app.is_running = app.game.status() is :playing }
  if is_typed(' ') or (app.is_running and ui.every("month", running_month)) { app.next_month() }
}

fn handle_plan_keys(edit app: App, weir: Size, month: Month?) {
  if keys.arrow() is some(direction) { app.move_cursor(direction) }
  if keys.turn() is some(tenths) { app.turn_share(weir, month, tenths) }
  if is_typed('0') and month is some(own) { app.game.set_own_share(weir, own, none) }
  if is_typed('f') { app.open_forecast() }
  if keys.closes_page() { app.page = :map }
}

// Space does nothing here, so that holding it down doesn't run past New Year.
fn handle_record_keys(edit app: App) {
  if keys.arrow() is some(direction) { app.browse(direction) }
  if keys.closes_page() { app.page = :map }
}

fn show_persuasion(edit app: App, village: Size) {
  title = "Persuade {app.game.valley().villages[village].name}"

  // If it were narrower, the panel's harvests would show beside its rows without their calendars.
  ui.dialog("persuasion", title, width: :fill, () => {
    persuasion.show(app.game, village)
    for at, calendar in Calendar.all {
      if is_typed(Char(u8('1' + at))) { app.persuade(village, calendar) }
    }

    if is_typed('0') { app.persuade(village, none) }
    if keys.closes_dialog(opened_by: 'p') { app.page = :map }
  })
}

fn confirm_new_game(edit app: App) {
  ui.dialog("new game", "New game", () => {
    ui.text("Do you want to {words.new_game(app.game)}? This game and its history will be gone.")
    ui.label("")
    keys.show([("enter", "yes"), ("esc", "no")])
    if ui.is_pressed(:enter) { app.start_new_game() }
    if keys.closes_dialog(opened_by: 'n') { app.page = :map }
  })
}
