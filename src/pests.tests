// How pests breed, starve and spread between neighbors.
import ./calendar { Calendar }

// Returns the first village's pests after two neighbors have kept these calendars for three years.
fn after_three_years(first: Calendar, second: Calendar) -> Pests {
  var levels: (Pests, Pests) = (100, 100)
  for elapsed in 0..36 {
    one = Habitat { pests: levels.0, stage: first.stage(elapsed % 12) }
    other = Habitat { pests: levels.1, stage: second.stage(elapsed % 12) }
    levels = (next_month(one, [other]), next_month(other, [one]))
  }

  levels.0
}

test "neighbors who rest together starve the pests" {
  expect after_three_years(:early, :early) <= 15
}

test "pests outlast a rest by moving to a neighbor who is out of step" {
  expect after_three_years(:early, :late) > 100
  expect after_three_years(:early, :nonstop) > 100
}

test "nonstop planting breeds a plague" { expect after_three_years(:nonstop, :nonstop) == plague }

test "pests spread from an infested neighbor" {
  clean = Habitat { pests: 10, stage: :fallow }
  expect next_month(clean, [Habitat { pests: 1000, stage: :green }]) == 307
}
