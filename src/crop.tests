// What thirst and pests take from one crop.

// Grows one crop on ten fields, which get this percentage of the water that they need.
fn grown(water_percent: Size, pests: Pests) -> Crop {
  var crop = Crop {}
  for stage in Stage.all {
    water_needed = 10 * stage.water_per_field
    water_taken = water_needed * water_percent / 100
    crop.grow(Conditions { stage, potential: full_crop, water_needed, water_taken, pests })
  }

  crop
}

expect grown(100, 10) == Crop { harvested: 100 }
expect grown(50, 10) == Crop { harvested: 50, lost_to_thirst: 50 }
expect grown(0, 10) == Crop { lost_to_thirst: 100 }
expect grown(100, 1000) == Crop { harvested: 25, lost_to_pests: 75 }
expect grown(0, 1000).harvested == 0
