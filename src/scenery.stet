// The sky, the mountain, its crater lake and the sea, on which the map is drawn.
import extra/tui { Frame }
import ./layout { Layout }
import ./palette { Rgb, black, rgb, white }

pub table Weather | zenith: Rgb       | horizon: Rgb {
  rainy           | rgb(62, 78, 104)  | rgb(140, 160, 178)
  clear           | rgb(60, 125, 200) | rgb(175, 215, 235)
  parched         | rgb(200, 120, 70) | rgb(245, 210, 150)
}

const rock = rgb(88, 82, 84)
const forest = rgb(24, 58, 40)
const lowland = rgb(44, 82, 44)
const deep_water = rgb(24, 84, 150)

// Returns the color of the hillside, for whatever is drawn on it.
pub fn ground(layout: Layout, row: Int) -> Rgb {
  if row < layout.summit_rows { return rock.toward(forest, 100 * row / layout.summit_rows) }
  forest.toward(lowland, 100 * (row - layout.summit_rows) / max(layout.rows, 1))
}

// The outline is drawn in half rows. It's steep at the peak, and fills the map by the second tier.
fn is_mountain(layout: Layout, column: Int, half_row: Int) -> Bool {
  foot = 2 * (layout.summit_rows + layout.gap_rows + layout.village_rows)
  depth = 100 * half_row / foot
  half_width = 6 + depth * 34 / 100 + depth * depth * 22 / 10_000
  half_row > 0 and (2 * column - layout.columns + 1).abs() * 50 <= half_width * layout.columns
}

// Scatters trees and raindrops, which stay where they are from one frame to the next.
fn is_scattered(column: Int, row: Int, one_in: Int) -> Bool {
  (column * column * 31 + row * row * 57 + column * row * 13 + column * 7) % 101 % one_in == 0
}

pub fn draw(edit frame: Frame, layout: Layout, weather: Weather) {
  for row in 0..layout.sea_row() {
    land = ground(layout, row)
    sky = weather.zenith.toward(weather.horizon, 200 * row / layout.rows)
    for column in 0..layout.columns {
      if is_mountain(layout, column, 2 * row) {
        mark = if row >= layout.summit_rows and is_scattered(column, row, 9) { "♣" } else { " " }
        frame.put(column, row, mark, land.toward(rgb(90, 160, 90), 30).on(land))
      } else if is_mountain(layout, column, 2 * row + 1) {
        frame.put(column, row, "▄", land.on(sky))
      } else {
        mark = if weather is :rainy and is_scattered(column, row, 6) { "'" } else { " " }
        frame.put(column, row, mark, sky.toward(white, 45).on(sky))
      }
    }
  }

  if weather is not :rainy {
    sky = weather.zenith.toward(weather.horizon, 200 / max(layout.rows, 1))
    frame.put(layout.columns * 7 / 8, 1, "☼", palette.gold.on(sky))
  }

  waves = deep_water.toward(white, 45).on(deep_water)
  lake = "≈".repeat(2 * layout.reach + 1)
  frame.put((layout.columns - 1) / 2 - layout.reach, layout.lake_row(), lake, waves)
  frame.put(0, layout.sea_row(), "~  ".repeat(layout.columns / 3 + 1), waves)
}
