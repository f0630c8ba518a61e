// How pests breed, starve and spread.
import ./calendar { Stage }

// A few always survive in the hedges.
pub const fewest = 10
pub const serious = 200
pub const plague = 1000

pub type Pests = Int where fewest <= it <= plague

// This much of a village's level comes from its neighbors each month, and the rest is its own.
const spread_percent = 30

table breeding_percent(stage: Stage) -> Size {
  :flooded or :ripe  => 160
  :green or :heading => 220
  :fallow            => 20
}

// One village's fields during a month.
pub data Habitat { pests: Pests, stage: Stage }

fn Habitat.after_breeding(self) -> Pests {
  (@pests * breeding_percent(@stage) / 100).clamp(fewest, plague)
}

// Returns a village's pests at the end of the month.
pub fn next_month(own: Habitat, neighbors: [Habitat]) -> Pests {
  // When a village and all its neighbors rest, at most a fifth of the worst infestation is left.
  claim every worst: Pests {
    if rests(own, worst) and neighbors.all(neighbor => rests(neighbor, worst)) {
      result <= max(worst / 5, fewest)
    }
  }

  // Resting alone isn't enough, since every neighbor passes on its share of what it breeds.
  claim every neighbor in neighbors {
    result >= neighbor.after_breeding() / neighbors.size * spread_percent / 100
  }

  bred = own.after_breeding()
  if neighbors.is_empty() { return bred }

  nearby = neighbors.sum(neighbor => neighbor.after_breeding()) / neighbors.size
  (bred * (100 - spread_percent) + nearby * spread_percent) / 100
}

spec fn rests(habitat: Habitat, worst: Int) -> Bool {
  habitat.stage is :fallow and habitat.pests <= worst
}
