fn Game.play_year(edit self) {
  for _ in @month..12 { @play_month() }
}

test "twelve months make a year, in which every planted basket is accounted for" {
  var game = Game.new(:petanu)
  game.play_year()
  expect game.past.size == 1 and game.month == 0
  for farm in game.past[0].farms {
    expect farm.crop.standing == 0
    expect farm.crop.harvested + farm.crop.lost_to_thirst + farm.crop.lost_to_pests == 200
  }
}

test "closing a branch dries out the villages on it, and no others" {
  var game = Game.new(:petanu)
  game.set_share(0, 0)
  game.play_year()
  dry = game.past[0].farms.map(farm => farm.crop.harvested == 0)
  expect dry == [true, false, true, false, false, true, false, false]
}

test "villages copy last year's calendars, and not each other's new ones" {
  var game = Game.new(:petanu)
  game.play_year()
  for farm in game.current.farms {
    if farm.plan.reason is :copied(best) { expect best == game.past[0].example(best.village) }
  }

  expect game.current.farms.any(farm => farm.plan.reason is :copied(_))
}
