// The valley's average, its levy, and whether a year earns a festival.
import ./chapter { Chapter }

const goal = Goal { average: 165, poorest: 120, festivals: 1 }

// Judges a year in which Petulu, with 14 of the 88 fields, fared differently from the rest.
fn judge(others: Baskets, petulu: Baskets, troubles: Troubles = Troubles {}) -> Verdict {
  valley = Chapter.petanu.valley()
  var year = Year.first(:petanu, List.filled(8, none))
  for edit farm in year.farms { farm.crop.harvested = others }
  year.farms[valley.village_named("Petulu")].crop.harvested = petulu
  Verdict.new(year, valley, troubles)
}

test "the average counts fields, and not villages" { expect judge(0, 88).gathered == 14 }

test "a festival needs the average" {
  expect judge(165, 165).is_festival(goal) and not judge(165, 164).is_festival(goal)
}

test "there's no festival while one village goes hungry" {
  expect judge(200, 120).is_festival(goal) and not judge(200, 119).is_festival(goal)
  expect judge(200, 119).poorest_village == 5
}

test "the levy counts against the average, and takes no more than there is" {
  expect judge(179, 179, Troubles { quota: 1 }).kept() == 164
  expect judge(10, 10, Troubles { quota: 1 }).kept() == 0
}
