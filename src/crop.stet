// A village's rice over one year. All its fields fare alike, so every amount is for one field.
import ./calendar { Stage }
import ./pests { Pests, plague }

pub type Baskets = u16

// What a crop gives if nothing goes wrong.
pub const full_crop: Baskets = 100

// A plague eats this much of the standing rice in a month.
const eaten_percent = 30

// The baskets lost in a month with no water at all. Three dry months kill a full crop.
table lost_when_dry(stage: Stage) -> Size {
  :flooded           => 40
  :green or :heading => 30
  :ripe or :fallow   => 0
}

pub data Crop {
  standing: Baskets = 0,
  harvested: Baskets = 0,
  lost_to_thirst: Baskets = 0,
  lost_to_pests: Baskets = 0,
}

// What a village's fields meet with in a month.
pub data Conditions {
  stage: Stage,
  // What a crop that's planted this month could give.
  potential: Baskets,
  water_needed: Size,
  water_taken: Size,
  pests: Pests,
} where water_taken <= water_needed

pub fn Crop.planted(self) -> Int {
  Int(@standing) + @harvested + @lost_to_thirst + @lost_to_pests
}

// What a month does to a crop. Thirst takes its share by how much water was missing, the pests take
// theirs of what's left, and the rest stands until it's ripe.
pub spec fn Crop.has_grown(
  self,
  before: Crop,
  stage: Stage,
  potential: Int,
  needed: Int,
  taken: Int,
  pests: Int,
) -> Bool {
  sown = before.standing + if stage is :flooded { potential } else { 0 }
  withered = if needed <= 0 {
    0
  } else {
    min(lost_when_dry(stage) * (needed - taken) / needed, sown)
  }

  eaten = (sown - withered) * pests * eaten_percent / (plague * 100)
  left = sown - withered - eaten

  @lost_to_thirst == before.lost_to_thirst + withered
    and @lost_to_pests == before.lost_to_pests + eaten
    and @harvested == before.harvested + (if stage is :ripe { left } else { 0 })
    and @standing == if stage is :ripe { 0 } else { left }
}

pub fn Crop.grow(edit self, month: Conditions) {
  claim @has_grown(
    old self,
    month.stage,
    month.potential,
    month.water_needed,
    month.water_taken,
    month.pests,
  )

  // Every basket that's planted is standing, harvested or put down to a cause.
  claim @planted()
    == (old self).planted() + if month.stage is :flooded { month.potential } else { 0 }
  claim if month.water_taken == month.water_needed { @lost_to_thirst == old @lost_to_thirst }

  if month.stage is :flooded { @standing += month.potential }

  if month.water_needed > 0 {
    missing = month.water_needed - month.water_taken
    withered = Baskets(min(lost_when_dry(month.stage) * missing / month.water_needed, @standing))
    @standing -= withered
    @lost_to_thirst += withered
  }

  eaten = Baskets(Int(@standing) * month.pests * eaten_percent / (plague * 100))
  @standing -= eaten
  @lost_to_pests += eaten

  if month.stage is :ripe { @harvested += replace(edit @standing, 0) }
}
