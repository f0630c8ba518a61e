// The panel beside the map, which describes the selected village or weir.
import extra/term_ui as ui
import extra/tui { Run }
import ./calendar { Month, month_names }
import ./game { Game }
import ./palette { bad, faint, plain, run, strong }
import ./pests
import ./river { Flow, Gauge }
import ./widgets { line }
import ./words
import ./year { Year }

const name_width = 8
const label_width = name_width + 2
const harvest_width = 7

pub fn show(game: Game, past_year: Size?, site: Size) {
  match (game.valley().sites[site].place, past_year) {
    (:village(at), none) => show_village(game, at)
    (:village(at), some(year)) => show_past_village(game, year, at)
    (:weir(at), none) => show_weir(game, at)
    (:weir(_), some(year)) => ui.text("Pick a village to see how it fared in year {year + 1}.")
  }
}

// The months over rows of `calendar_row`, with the one to be played, and a title for the harvests.
fn show_headings(now: Month?, title: Str) {
  months = List.filled_by(12, month => run(month_names[month][..1], tui.Style {
    reverse: month == now,
    dim: month != now,
  }))

  line([run(" ".repeat(label_width))] + months + [run(title.pad_start(harvest_width), faint)])
}

fn show_village(game: Game, at: Size) {
  village = game.valley().villages[at]
  farm = game.current.farms[at]
  gauge = game.flow(game.month).gauges[village.site]

  line([
    run(village.name, strong),
    run("  {village.fields} fields, {farm.plan.calendar.stage(game.month).name}"),
  ])
  line([
    water_supply(gauge),
    run("  Pests "),
    run(words.pest_level(farm.pests), if farm.pests >= pests.serious { bad } else { plain }),
  ])
  ui.label("Harvest {farm.crop.harvested}, standing {farm.crop.standing}")
  ui.label(words.losses(farm.crop))
  ui.label("")
  ui.text(words.why(game, game.past.size, at))

  // A pledge for this year needs no row, since it's the reason above.
  if game.next_years_pledges()[at] is some(promised) {
    ui.label("★ Pledged {promised.title} next year")
  }

  ui.label("")

  // "Last year" takes two rows, so that none of it stands over this year's months.
  (upper, lower) = if game.past.is_empty() { ("", "") } else { ("Last", "year") }
  ui.label(
    " ".repeat(name_width) + "This year".pad_end(2 + 12) + upper.pad_start(harvest_width),
    style: faint,
  )
  show_headings(game.month, lower)
  show_calendar(game, at)
  line([run("shortages".pad_end(label_width), faint)] + dry_months(game, village.site))
  ui.label("Neighbors", style: faint)
  for neighbor in village.neighbors { show_calendar(game, neighbor) }
}

fn water_supply(gauge: Gauge) -> Run {
  if gauge.stop.need == 0 { return run("Needs no water") }
  run("Water {gauge.taken} of {gauge.stop.need}", if gauge.is_short() { bad } else { plain })
}

fn show_past_village(game: Game, year: Size, at: Size) {
  village = game.valley().villages[at]
  record = game.past[year]
  crop = record.farms[at].crop

  line([run(village.name, strong), run(" in year {year + 1}")])
  ui.label("Harvested {crop.harvested} a field")
  ui.label(words.losses(crop))
  ui.label("")
  ui.text(words.why(game, year, at))
  ui.label("")

  // There's no room for "year 10" and a space before it.
  show_headings(none, if year < 9 { "year {year + 1}" } else { "yr {year + 1}" })
  show_past_calendar(game, record, at)
  ui.label("Neighbors", style: faint)
  for neighbor in village.neighbors { show_past_calendar(game, record, neighbor) }
}

// A village's calendar for this year, and then last year's with the harvest that it earned.
fn show_calendar(game: Game, at: Size) {
  var row = calendar_row(game, game.current, at)
  if game.past.last() is some(last_year) {
    farm = last_year.farms[at]
    row += [run("  "), palette.badge(farm.plan.calendar), run("{farm.crop.harvested}".pad_start(4))]
  }

  line(row)
}

fn show_past_calendar(game: Game, record: Year, at: Size) {
  harvest = "{record.farms[at].crop.harvested}".pad_start(harvest_width)
  line(calendar_row(game, record, at) + [run(harvest)])
}

// A village's name, and the letter and months of its calendar in one year.
fn calendar_row(game: Game, year: Year, at: Size) -> List<Run> {
  calendar = year.farms[at].plan.calendar
  name = game.valley().villages[at].name.pad_end(name_width)
  [run(name), palette.badge(calendar), run(" ")] + palette.strip(calendar)
}

// Marks the months to come in which a village will be short of water, if the plan stays as it is.
fn dry_months(game: Game, site: Size) -> List<Run> {
  List.filled_by(12, month => {
    if month < game.month { return run(" ") }
    gauge = game.flow(month).gauges[site]
    if gauge.is_short() { run("!", bad) } else { run("·", faint) }
  })
}

fn show_weir(game: Game, at: Size) {
  valley = game.valley()
  position = valley.weirs[at].site
  site = valley.sites[position]
  share = game.share(at, game.month)

  line([run(site.name, strong), run(" weir")])
  line([
    run("< {share * 10}%".pad_end(8)),
    run("█".repeat(share), tui.Style { color: :cyan }),
    run("░".repeat(10 - share), tui.Style { color: :cyan }),
    run("{100 - share * 10}% >".pad_start(8)),
  ])
  ui.label(
    if game.has_own_share(at, game.month) {
      "{month_names[game.month][..3]}'s own share (usual {game.shares[at] * 10}%)"
    } else {
      "The usual share"
    }
  )
  ui.label("Water sent / needed below", style: faint)
  line([run("{"West".pad_start(14)}{"East".pad_start(12)}", strong)])
  for month in game.month..12 {
    flow = game.flow(month)
    gauge = flow.gauges[position]
    line([
      run(month_names[month][..3], if month == game.month { strong } else { faint }),
      branch(game, flow, site.west, gauge.to_west, 11),
      branch(game, flow, site.east, gauge.to_east, 12),
    ])
  }

  ui.label("! a village goes short", style: faint)
}

fn branch(game: Game, flow: Flow, first_site: Size, sent: Size, width: Size) -> Run {
  valley = game.valley()
  gauges = valley.villages_from(first_site).map(at => flow.gauges[valley.villages[at].site])
  needed = gauges.sum(gauge => gauge.stop.need)
  is_short = gauges.any(gauge => gauge.is_short())
  figures = "{if is_short { "!" } else { "" }}{sent}/{"{needed}".pad_end(3)}"
  run(figures.pad_start(width), if is_short { bad } else { plain })
}
