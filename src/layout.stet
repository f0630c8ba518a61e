// Where a valley's places fall on a map of any size.
import ./valley { Spot, Valley }

// The longest name, a space and a calendar's letter.
const narrowest_village = 9

pub data Layout {
  columns: Int,
  rows: Int,
  // The rows above the first tier, for the peak and its lake.
  summit_rows: Int,
  // Each tier has rows for the river to cross the slope, and then its villages.
  gap_rows: Int,
  village_rows: Int,
  // A village reaches this many columns to each side of its stream.
  reach: Int,
}

pub fn Layout.new(valley: Valley, columns: Int, rows: Int) -> Layout {
  tiers = 1 + (valley.sites.map(site => site.spot.tier).max() else 0)
  tier_rows = max((rows - 1 - max(rows / 6, 3)) / tiers, 3)
  gap_rows = max(tier_rows / 3, 1)
  Layout {
    columns,
    rows,
    summit_rows: max(rows - 1 - tiers * tier_rows, 0),
    gap_rows,
    village_rows: tier_rows - gap_rows,
    reach: max(columns * (if tiers > 3 { 8 } else { 10 }) / 100, narrowest_village / 2),
  }
}

// For a picture of the mountain, with five villages side by side at its foot.
pub fn Layout.of_one_tier(columns: Int, rows: Int) -> Layout {
  summit_rows = rows / 2
  village_rows = max(rows - 1 - summit_rows, 1)
  Layout { columns, rows, summit_rows, gap_rows: 0, village_rows, reach: columns * 7 / 100 }
}

pub fn Layout.column(self, spot: Spot) -> Int { spot.across * (@columns - 1) / 100 }

// The row of a village's name. Its terraces are below that.
pub fn Layout.top(self, spot: Spot) -> Int {
  @summit_rows + spot.tier * (@gap_rows + @village_rows) + @gap_rows
}

// The row on which the river crosses the slope to reach this tier, and where its weirs are.
pub fn Layout.crossing(self, spot: Spot) -> Int { @top(spot) - 1 - (@gap_rows - 1) / 2 }

pub fn Layout.lake_row(self) -> Int { min(@summit_rows - 1, @summit_rows / 3 + 1) }

pub fn Layout.sea_row(self) -> Int { @rows - 1 }
