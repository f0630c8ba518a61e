// The page on which the player plans each weir's months, and sees what that would bring.
import extra/term_ui as ui
import extra/tui { Run, Style }
import ./app { App }
import ./calendar { Month, month_names }
import ./forecast
import ./game { Game }
import ./keys { is_typed }
import ./palette { bad, faint, plain, run, strong }
import ./records
import ./widgets { line }
import ./words

const name_width = 12
const cell_width = 5

// This many to a row leaves room for a whole valley to go short.
const shortages_a_row = 4
const shortage_width = 19

// The cursor is at this weir and month, or on its usual share if there's no month.
pub fn show(edit app: App, weir: Size, month: Month?) {
  widgets.page(() => show_plan(app.game, weir, month))

  keys.show([
    ("enter", "map"),
    ("←↑↓→", "pick"),
    ("<>", "west/east"),
    ("0", "usual"),
    ("f", "forecast"),
    ("?", "help"),
    ("q", "quit"),
  ])
  if keys.arrow() is some(direction) { app.move_plan_cursor(direction) }
  if keys.turn() is some(tenths) { app.turn_share(weir, month, tenths) }
  if is_typed('0') and month is some(own) { app.game.set_own_share(weir, own, none) }
  if is_typed('f') { app.open_forecast() }
  if keys.closes_page() { app.page = :map }
}

fn show_plan(game: Game, weir: Size, month: Month?) {
  line([run("Water plan", strong), run("  Tenths sent west. It repeats every year.", faint)])
  ui.label("")
  show_grid(game, weir, month)
  ui.label("")
  ui.label("* a month's own share   ! a village would go short   [ ] the cursor", style: faint)
  ui.label("")

  ahead = forecast.year_end(game)
  ui.label("Forecast for year {game.past.size + 1}", style: strong)
  records.show_verdict(ahead, game.past.size, words.foreseen_standing(ahead))
  ui.label("")

  if month is some(picked) {
    show_month(game, picked)
  } else {
    ui.label("The usual share counts in every month that has none of its own.")
  }
}

fn show_grid(game: Game, cursor_weir: Size, cursor_month: Month?) {
  show_row("", run(""), month => run(if month == game.month { " now" } else { "" }, strong))
  show_row("Weir", run("Usual"), month => run(" {month_names[month][..3]}", Style {
    bold: month == game.month,
    dim: month < game.month,
  }))

  for at, weir in game.valley().weirs {
    usual = cell(game.shares[at], false, at == cursor_weir and cursor_month is none)
    show_row(game.valley().sites[weir.site].name, usual, month => {
      is_own = game.has_own_share(at, month)
      cell(game.share(at, month), is_own, at == cursor_weir and cursor_month == month)
    })
  }

  show_row("Short", run(""), month => {
    if month < game.month { return run("") }
    if shortages(game, month).is_empty() { run("  ·", faint) } else { run("  !", bad) }
  })
}

fn show_row(name: Str, usual: Run, in_month: fn(Month) -> Run) {
  months = List.filled_by(12, month => padded(in_month(month)))
  line([run(name.pad_end(name_width)), padded(usual), run("  ")] + months)
}

fn padded(part: Run) -> Run { run(part.text.pad_end(cell_width), part.style) }

fn cell(share: Int, is_own: Bool, has_cursor: Bool) -> Run {
  figure = "{share}".pad_start(2) + if is_own { "*" } else { " " }
  if has_cursor {
    return run("[{figure}]", Style { bold: true, reverse: true })
  }

  run(" {figure}", if is_own { Style { bold: true, color: :cyan } } else { plain })
}

fn show_month(game: Game, month: Month) {
  name = month_names[month]
  if month < game.month {
    ui.label("{name} has been played, so a change to it counts from next year.")
    return
  }

  short = shortages(game, month)
  if short.is_empty() {
    ui.label("No village would go short in {name}.")
    return
  }

  line([run("Short in {name}", strong), run("  Water it would get, of what it needs", faint)])
  for row in short.chunks(shortages_a_row) {
    line(row.map(shortage => run(shortage.pad_end(shortage_width), bad)))
  }
}

// Names each village that would go short in a month, with what it would get and what it needs.
fn shortages(game: Game, month: Month) -> List<Text> {
  flow = game.flow(month)
  game.valley().villages.filter_map(village => {
    gauge = flow.gauges[village.site]
    if gauge.is_short() { "{village.name} {gauge.taken} of {gauge.stop.need}" } else { none }
  })
}
