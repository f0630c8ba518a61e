// The panel beside the map, which describes the selected village or weir.
import extra/term_ui as ui
import extra/tui { Run }
import ./calendar { Calendar, month_names }
import ./game { Game }
import ./palette { bad, faint, plain, run, strong }
import ./pests
import ./river { Flow }
import ./words

const label_width = 10

pub fn show(game: Game, site: Size) {
  match game.valley().sites[site].place {
    :village(at) => show_village(game, at)
    :weir(at) => show_weir(game, at)
  }
}

pub fn line(take runs: List<Run>) { ui.styled_text(runs, wraps: false) }

// A calendar's twelve months, as its terraces would look.
pub fn strip(calendar: Calendar) -> List<Run> {
  List.filled_by(12, month => {
    paint = palette.stage_paint(calendar.stage(month))
    run(paint.mark, paint.style())
  })
}

fn month_ruler(now: calendar.Month) -> List<Run> {
  List.filled_by(12, month => run(month_names[month][..1], tui.Style {
    reverse: month == now,
    dim: month != now,
  }))
}

fn show_village(game: Game, at: Size) {
  village = game.valley().villages[at]
  farm = game.current.farms[at]
  gauge = game.flow(game.month).gauges[village.site]

  line([
    run(village.name, strong),
    run("  {village.fields} fields, {farm.plan.calendar.stage(game.month).name}"),
  ])
  line([
    run("Water "),
    run(
      "{gauge.taken} of {gauge.stop.need}",
      if gauge.taken < gauge.stop.need { bad } else { plain },
    ),
    run("  Pests "),
    run(words.pest_level(farm.pests), if farm.pests >= pests.serious { bad } else { plain }),
  ])
  ui.label("Harvest {farm.crop.harvested}, standing {farm.crop.standing}")
  ui.label("Lost {farm.crop.lost_to_thirst} thirst, {farm.crop.lost_to_pests} pests")
  ui.label("")
  ui.text(words.why(game, game.past.size, at))
  if game.month > 0 and game.pledges[at] is some(promised) {
    ui.label("★ Pledged {promised.title} next year")
  }

  ui.label("")

  last_year = if game.past.is_empty() { "" } else { "  last" }
  line([run(" ".repeat(label_width))] + month_ruler(game.month) + [run(last_year, faint)])
  show_calendar(game, at)
  line([run("too dry".pad_end(label_width), faint), run(dry_months(game, village.site), bad)])
  ui.label("Neighbors", style: faint)
  for neighbor in village.neighbors { show_calendar(game, neighbor) }
}

// One village's calendar for this year, and what it harvested last year.
fn show_calendar(game: Game, at: Size) {
  calendar = game.current.farms[at].plan.calendar
  name = game.valley().villages[at].name.pad_end(label_width - 2)
  harvest = game.past.last().map(year => "{year.farms[at].crop.harvested}".pad_start(6)) else ""
  line([run(name), palette.badge(calendar), run(" ")] + strip(calendar) + [run(harvest)])
}

// Marks the months to come in which a village will be short of water, if the weirs stay as they
// are.
fn dry_months(game: Game, site: Size) -> Text {
  var marks = " ".repeat(game.month)
  for month in game.month..12 {
    gauge = game.flow(month).gauges[site]
    marks.add(if gauge.taken < gauge.stop.need { "!" } else { " " })
  }

  marks
}

fn show_weir(game: Game, at: Size) {
  valley = game.valley()
  position = valley.weirs[at].site
  site = valley.sites[position]
  share = game.shares[at]

  line([run(site.name, strong), run(" weir")])
  line([
    run("< {share * 10}%".pad_end(8)),
    run("█".repeat(share), tui.Style { color: :cyan }),
    run("░".repeat(10 - share), tui.Style { color: :cyan }),
    run("{100 - share * 10}% >".pad_start(8)),
  ])
  ui.label("")
  ui.label("Water sent / needed below", style: faint)
  line([run("{"West".pad_start(14)}{"East".pad_start(12)}", strong)])
  for month in game.month..12 {
    flow = game.flow(month)
    gauge = flow.gauges[position]
    line([
      run(month_names[month][..3], if month == game.month { strong } else { faint }),
      branch(game, flow, site.west, gauge.to_west, 11),
      branch(game, flow, site.east, gauge.to_east, 12),
    ])
  }

  ui.label("! a village goes short", style: faint)
}

fn branch(game: Game, flow: Flow, first_site: Size, sent: Size, width: Size) -> Run {
  valley = game.valley()
  gauges = valley.villages_from(first_site).map(at => flow.gauges[valley.villages[at].site])
  needed = gauges.sum(gauge => gauge.stop.need)
  is_short = gauges.any(gauge => gauge.taken < gauge.stop.need)
  figures = "{if is_short { "!" } else { "" }}{sent}/{"{needed}".pad_end(3)}"
  run(figures.pad_start(width), if is_short { bad } else { plain })
}
