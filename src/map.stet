// Draws a valley: its terraces, the river that runs through them, and their names.
import extra/tui { Frame, Run, Style }
import ./calendar { Calendar, Stage }
import ./game { Game }
import ./layers { Lens }
import ./layout { Layout }
import ./palette { Paint, black, white }
import ./river { Flow, Share }
import ./scenery { Weather, ground }
import ./troubles
import ./valley { Site, Spot, Valley }

pub fn draw(edit frame: Frame, game: Game, lens: Lens, selected: Size) {
  valley = game.valley()
  layout = Layout.new(valley, frame.columns, frame.rows)
  flow = game.flow(game.month)
  year = lens.year(game)
  is_current = lens.past_year is none
  tiles = List.filled_by(
    valley.villages.size,
    at => layers.tile(game, lens, at, flow.gauges[valley.villages[at].site]),
  )

  scenery.draw(edit frame, layout, weather(game, lens))
  draw_footpaths(edit frame, layout, valley)
  for at, village in valley.villages {
    draw_terraces(edit frame, layout, valley.sites[village.site].spot, tiles[at].paint)
  }

  // A past year has no one flow or setting of the weirs, so its map shows just the river's course.
  draw_river(edit frame, layout, valley, if is_current { flow } else { none })
  for position, site in valley.sites {
    style = label_style(layout, valley, position, selected)
    match site.place {
      :village(at) => {
        draw_name(edit frame, layout, site, game.year(year).farms[at].plan.calendar, style)
        draw_note(edit frame, layout, site, tiles[at].note)

        // A star marks a pledge that can still be withdrawn, whichever year that's for.
        if is_current and game.open_pledges()[at] is some(promised) {
          draw_pledge(edit frame, layout, site, promised)
        }
      }
      :weir(at) => {
        share: Share? = if is_current { game.share(at, game.month) } else { none }
        draw_weir(edit frame, layout, site, share, style)
      }
    }
  }
}

// Draws the mountain alone, as a picture.
pub fn draw_landscape(edit frame: Frame) {
  layout = Layout.of_one_tier(frame.columns, frame.rows)
  scenery.draw(edit frame, layout, :clear)
  for at, stage in Stage.all {
    spot = Spot { across: 22 + 14 * at, tier: 0 }
    draw_terraces(edit frame, layout, spot, palette.stage_paint(stage))
  }
}

fn weather(game: Game, lens: Lens) -> Weather {
  if game.troubles(lens.year(game)).drought_percent > 0 { return :parched }
  if lens.past_year is none and troubles.is_rainy(game.month) { :rainy } else { :clear }
}

fn draw_footpaths(edit frame: Frame, layout: Layout, valley: Valley) {
  for (west, east) in valley.footpaths {
    from = valley.sites[valley.villages[west].site].spot
    to = valley.sites[valley.villages[east].site].spot
    row = layout.top(from) + 1
    path = "·".repeat(layout.column(to) - layout.column(from))
    frame.put(layout.column(from), row, path, white.on(ground(layout, row)))
  }
}

// The terraces widen as they step down the slope, and every other one is in shadow.
fn draw_terraces(edit frame: Frame, layout: Layout, spot: Spot, paint: Paint) {
  steps = layout.village_rows - 1
  for step in 0..steps {
    reach = max(layout.reach - (steps - 1 - step), layout.reach / 2)
    shaded = Paint { ..paint, ground: paint.ground.toward(black, 14 * (step % 2)) }
    row = layout.top(spot) + 1 + step
    frame.put(layout.column(spot) - reach, row, paint.mark.repeat(2 * reach + 1), shaded.style())
  }
}

// The strokes of a stream. Its corners are named by the two ways that they lead.
table Stream | down: Str | across: Str | up_west: Str | up_east: Str | down_west: Str
    | down_east: Str {
  strong | "┃" | "━" | "┛" | "┗" | "┓" | "┏"
  weak   | "│" | "─" | "╯" | "╰" | "╮" | "╭"
  dry    | "┊" | "┈" | "╯" | "╰" | "╮" | "╭"
}

// About what two villages need to flood their fields.
const strong_flow = 80

fn stream(measured: Size?) -> Stream {
  water = measured else return :weak
  if water == 0 { :dry } else if water < strong_flow { :weak } else { :strong }
}

fn draw_river(edit frame: Frame, layout: Layout, valley: Valley, flow: Flow?) {
  first = valley.sites[0].spot
  outflow = stream(flow.map(known => known.gauges[0].arriving))
  draw_fall(
    edit frame,
    layout,
    layout.column(first),
    layout.lake_row() + 1,
    layout.crossing(first),
    outflow,
  )

  for at, site in valley.sites {
    gauge = flow.map(known => known.gauges[at])
    column = layout.column(site.spot)
    match site.place {
      :village(_) => {
        start = (column, layout.top(site.spot) + 1)
        draw_branch(edit frame, layout, start, valley.sites.get(site.west), gauge?.to_west)
      }
      :weir(_) => {
        start = (column, layout.crossing(site.spot))
        draw_branch(edit frame, layout, start, valley.sites.get(site.west), gauge?.to_west)
        draw_branch(edit frame, layout, start, valley.sites.get(site.east), gauge?.to_east)
      }
    }
  }
}

// Draws the water that runs from a cell to the next site, or to the sea if there's none.
fn draw_branch(
  edit frame: Frame,
  layout: Layout,
  start: (Int, Int),
  next: read Site?,
  water: Size?,
) {
  strokes = stream(water)
  site = next else return draw_fall(edit frame, layout, start.0, start.1, layout.sea_row(), strokes)
  (column, row) = (layout.column(site.spot), layout.crossing(site.spot))
  draw_fall(edit frame, layout, start.0, start.1, row + 1, strokes)

  if column != start.0 {
    bend = strokes.across.repeat((column - start.0).abs() - 1)
    line = if column < start.0 {
      "{strokes.down_east}{bend}{strokes.up_west}"
    } else {
      "{strokes.up_east}{bend}{strokes.down_west}"
    }

    frame.put(min(column, start.0), row, line, stream_style(layout, row, strokes))
  }

  if site.place is :village(_) {
    draw_fall(edit frame, layout, column, row + 1, layout.top(site.spot), strokes)
  }
}

fn draw_fall(edit frame: Frame, layout: Layout, column: Int, top: Int, end: Int, strokes: Stream) {
  for row in top..end {
    frame.put(column, row, strokes.down, stream_style(layout, row, strokes))
  }
}

fn stream_style(layout: Layout, row: Int, strokes: Stream) -> Style {
  (if strokes is :dry { palette.dust } else { palette.water }).on(ground(layout, row))
}

// The selected site stands out, and the neighbors of a selected village are underlined.
fn label_style(layout: Layout, valley: Valley, position: Size, selected: Size) -> Style {
  site = valley.sites[position]
  is_neighbor = valley.sites[selected].place is :village(own)
    and site.place is :village(other)
    and valley.villages[own].neighbors.has(other)
  color = if is_neighbor or site.place is :weir(_) { palette.gold } else { white }
  Style {
    ..color.on(ground(layout, layout.top(site.spot))),
    bold: position == selected,
    reverse: position == selected,
    underline: is_neighbor,
  }
}

fn draw_name(edit frame: Frame, layout: Layout, site: Site, calendar: Calendar, style: Style) {
  (column, row) = (layout.column(site.spot) - (site.name.size + 2) / 2, layout.top(site.spot))
  frame.put(column, row, site.name, style)
  frame.append(" ", white.on(ground(layout, row)))
  frame.put_row(column + site.name.size + 1, row, [palette.badge(calendar)])
}

fn draw_pledge(edit frame: Frame, layout: Layout, site: Site, promised: Calendar) {
  badge = palette.badge(promised)
  frame.put(layout.column(site.spot) + 2, layout.top(site.spot) + 1, "★{badge.text}", badge.style)
}

fn draw_note(edit frame: Frame, layout: Layout, site: Site, note: Run) {
  row = layout.top(site.spot) + layout.village_rows - 1
  frame.put_row(layout.column(site.spot) - note.text.char_count() / 2, row, [note])
}

fn draw_weir(edit frame: Frame, layout: Layout, site: Site, share: Share?, style: Style) {
  (west, east) = share.map(tenths => ("{tenths}", "{10 - tenths}")) else ("", "")
  column = layout.column(site.spot) - west.size
  frame.put(column, layout.crossing(site.spot), "{west}▲{east}", style)
}
