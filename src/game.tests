fn Game.play_year(edit self) {
  for _ in @month..12 { @play_month() }
}

test "twelve months make a year, in which every planted basket is accounted for" {
  var game = Game.new(:petanu)
  game.play_year()
  expect game.past.size == 1 and game.month == 0
  for farm in game.past[0].farms {
    expect farm.crop.standing == 0
    expect farm.crop.harvested + farm.crop.lost_to_thirst + farm.crop.lost_to_pests == 200
  }
}

test "closing a branch dries out the villages on it, and no others" {
  var game = Game.new(:petanu)
  game.set_share(0, 0)
  game.play_year()
  dry = game.past[0].farms.map(farm => farm.crop.harvested == 0)
  expect dry == [true, false, true, false, false, true, false, false]
}

test "villages copy last year's calendars, and not each other's new ones" {
  var game = Game.new(:petanu)
  game.play_year()
  for farm in game.current.farms {
    if farm.plan.reason is :copied(best) { expect best == game.past[0].example(best.village) }
  }

  expect game.current.farms.any(farm => farm.plan.reason is :copied(_))
}

fn Game.calendars(self) -> List<Calendar> { @current.farms.map(farm => farm.plan.calendar) }

test "a pledge made in January is kept at once, and can be withdrawn" {
  var game = Game.new(:petanu)
  expect game.persuade(0, :nonstop) and game.calendars()[0] == :nonstop
  expect game.persuade(0, none) and game == Game.new(:petanu)
}

test "a pledge made later waits for New Year, and binds the village for one year" {
  var game = Game.new(:petanu)
  game.play_month()
  expect game.persuade(0, :nonstop) and game.calendars()[0] == :early
  game.play_year()
  expect game.calendars()[0] == :nonstop and game.pledges_left() == 2
  game.play_year()
  expect game.current.farms[0].plan.reason is not :persuaded and game.pledges_left() == 3
}

test "a fourth village can't be persuaded, but one of the three can change its promise" {
  var game = Game.new(:petanu)
  for village in 0..3 { expect game.persuade(village, :late) }
  expect not game.persuade(3, :late)
  expect game.persuade(2, :rains)
  expect game.persuade(1, none) and game.persuade(3, :late)
}

test "a village that's released goes back to the neighbor that it would have copied" {
  var game = Game.new(:petanu)
  game.play_year()
  left_alone = copy game
  village = each(0..8)
  expect game.persuade(village, :nonstop) and game.persuade(village, none)
  expect game == left_alone
}

test "an outbreak strikes its village in March" {
  var game = Game.new(:petanu)
  for _ in 0..25 { game.play_month() }
  expect game.current.farms.all(farm => farm.pests < 1000)
  game.play_month()
  expect game.current.farms[game.valley().village_named("Pejeng")].pests == 1000
}

test "a drought lowers the river for just its year" {
  var game = Game.new(:petanu), januaries = List<Size>()
  for _ in 0..5 {
    januaries.push(game.flow(0).gauges[0].arriving)
    game.play_year()
  }

  expect januaries == [300, 300, 300, 255, 300]
}
