// The pages of harvests: a year's report, the forecast of this year's, and the history of every
// harvest.
import extra/term_ui as ui
import extra/tui { Run, Style }
import ./app { App }
import ./forecast
import ./game { Game }
import ./keys { is_typed }
import ./palette { bad, black, faint, good, plain, run, strong }
import ./widgets { line }
import ./words

const name_width = 9

fn harvest_cell(baskets: Int) -> Run {
  run("{baskets}".pad_start(4), black.on(palette.harvest_color(baskets)))
}

// Space does nothing here, so that holding it down doesn't run past New Year.
pub fn show_report(edit app: App, year: Size) {
  widgets.page(() => show_past_year(app.game, year))

  keys.show([("enter", "map"), ("←→", "years"), ("h", "history"), ("q", "quit")])
  if is_typed('h') { app.page = :history(year, 0) }
  if keys.arrow() is some(direction) { app.browse(direction) }
  if keys.closes_page() { app.page = :map }
}

fn show_past_year(game: Game, year: Size) {
  show_title(game, year, "Year {year + 1} in the {game.chapter.title} valley")
  show_verdict(game, year, if year + 1 == game.past.size { words.standing(game) } else { "" })
  show_harvests(game, year)
}

pub fn show_forecast(edit app: App) {
  widgets.page(() => show_foreseen_year(app.game))

  keys.show([("enter", "map"), ("w", "plan"), ("?", "help"), ("q", "quit")])
  if is_typed('w') { app.open_plan() }
  if keys.closes_page() { app.page = :map }
}

fn show_foreseen_year(game: Game) {
  (year, ahead) = (game.past.size, forecast.year_end(game))
  show_title(game, year, "Forecast for year {year + 1} in the {game.chapter.title}")
  ui.label("If you change nothing more, the year ends with this report.", style: faint)
  show_verdict(ahead, year, words.foreseen_standing(ahead))
  show_harvests(ahead, year)
}

fn show_title(game: Game, year: Size, title: Str) {
  line([run("{title} ", strong), run("({words.troubles(game.troubles(year))})", faint)])
}

fn show_harvests(game: Game, year: Size) {
  has_next = year < game.latest_year()
  ui.label("")
  heading = "Village  Calendar  Harvest  Thirst  Pests"
  ui.label(if has_next { "{heading}   In year {year + 2}" } else { heading }, style: faint)

  for at, farm in game.past[year].farms {
    calendar = farm.plan.calendar
    losses = "{-Int(farm.crop.lost_to_thirst)}".pad_start(8)
      + "{-Int(farm.crop.lost_to_pests)}".pad_start(7)
    var row: List<Run> = [
      run(game.valley().villages[at].name.pad_end(name_width)),
      palette.badge(calendar),
      run(calendar.title[1..].pad_end(12)),
      harvest_cell(farm.crop.harvested),
      run("{losses}   "),
    ]

    if has_next { row += next_plan(game, year + 1, at) }
    line(row)
  }
}

fn next_plan(game: Game, year: Size, village: Size) -> List<Run> {
  plan = game.year(year).farms[village].plan
  is_switch = game.switched_to_copy(year, village) is not none
  reason = match plan.reason {
    :copied(best) => {
      name = game.valley().villages[best.village].name
      "{if is_switch { "copies" } else { "stays, like" }} {name} ({best.harvest})"
    }
    :persuaded => "★ persuaded"
    :unbeaten => "stays: no neighbor did better"
    :tradition => "by tradition"
  }

  [palette.badge(plan.calendar), run(" {reason}", if is_switch { strong } else { faint })]
}

pub fn show_verdict(game: Game, year: Size, standing: Str) {
  verdict = game.verdict(year)
  goal = game.chapter.goal()
  poorest = game.valley().villages[verdict.poorest_village].name
  levy = if verdict.levy > 0 { ", after a levy of {verdict.levy}" } else { "" }

  show_condition(
    verdict.kept(),
    goal.average,
    "The valley has {verdict.kept()} baskets a field{levy}",
  )
  show_condition(
    verdict.poorest_harvest,
    goal.poorest,
    "The poorest village, {poorest}, has {verdict.poorest_harvest}",
  )
  line([
    if game.had_festival(year) {
      run("The temples hold a festival!", good)
    } else {
      run("No festival.", bad)
    },
    run(" {standing}", strong),
  ])
}

fn show_condition(baskets: Int, needed: Int, text: Str) {
  mark = if baskets >= needed { run("✓ ", good) } else { run("✗ ", bad) }
  line([mark, run("{text}. "), run("It needs {needed}.", faint)])
}

pub fn show_history(edit app: App, year: Size, village: Size) {
  widgets.page(() => show_every_harvest(app.game, year, village))

  keys.show([
    ("enter", "map"),
    ("←↑↓→", "pick"),
    ("m", "that year's map"),
    ("r", "its report"),
    ("q", "quit"),
  ])
  if is_typed('m') { app.open_past_map(year, village) }
  if is_typed('r') { app.page = :report(year) }
  if keys.arrow() is some(direction) { app.browse(direction) }
  if keys.closes_page() { app.page = :map }
}

// It also explains the one of this village in this year.
fn show_every_harvest(game: Game, year: Size, village: Size) {
  villages = game.valley().villages
  years = game.past.size
  line(
    [run("Year".pad_end(name_width), strong)]
      + List.filled_by(years, column => run("{column + 1}".pad_start(5).pad_end(7), strong))
  )

  for at, own in villages {
    var row: List<Run> = [run(own.name.pad_end(name_width - 1), Style { reverse: at == village })]
    for column, record in game.past {
      (before, after) = if at == village and column == year { ("[", "]") } else { (" ", " ") }
      farm = record.farms[at]
      is_hungry = farm.crop.harvested < game.chapter.goal().poorest
      row += [
        run(before, strong),
        palette.badge(farm.plan.calendar),
        run("{farm.crop.harvested}".pad_start(4), if is_hungry { bad } else { plain }),
        run(after, strong),
      ]
    }

    line(row)
  }

  line(
    [run("Valley".pad_end(name_width), strong)] + List.filled_by(years, column => {
      kept = "{game.verdict(column).kept()}".pad_start(4)
      if game.had_festival(column) { run("●{kept}  ", good) } else { run(" {kept}  ", strong) }
    })
  )

  crop = game.past[year].farms[village].crop
  ui.label("")
  ui.label("Year {year + 1}: {words.troubles(game.troubles(year))}", style: faint)
  line([
    run(villages[village].name, strong),
    run(" harvested {crop.harvested} baskets a field. {words.losses(crop)}."),
  ])
  ui.text(words.why(game, year, village))
}
