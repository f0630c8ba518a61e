// The moves of a game, with no screen: weirs, pledges, copying, taking back, troubles, and winning
// or losing. model.tests compares whole games with a plain copy of the rules.
import ./priest { every_month, finish_year, play_to_end, share_by_fields }

test "twelve months make a year, in which every planted basket is accounted for" {
  var game = Game.new(:petanu)
  finish_year(edit game)
  expect game.past.size == 1 and game.month == 0
  for farm in game.past[0].farms {
    expect farm.crop.standing == 0
    expect farm.crop.harvested + farm.crop.lost_to_thirst + farm.crop.lost_to_pests == 200
  }
}

test "closing a branch dries out the villages on it, and no others" {
  var game = Game.new(:petanu)
  game.set_share(0, 0)
  finish_year(edit game)
  dry = game.past[0].farms.map(farm => farm.crop.harvested == 0)
  expect dry == [true, false, true, false, false, true, false, false]
}

test "a month's own share counts instead of the usual one, every year, until it's given up" {
  var game = Game.new(:petanu)
  game.set_own_share(0, 0, 3)
  for _ in 0..2 {
    expect (game.flow(0).gauges[0].to_west, game.flow(1).gauges[0].to_west) == (90, 210)
    finish_year(edit game)
  }

  game.set_own_share(0, 0, none)
  expect game.flow(0).gauges[0].to_west == 210
}

test "villages copy last year's calendars, and not each other's new ones" {
  var game = Game.new(:petanu)
  finish_year(edit game)
  for farm in game.current.farms {
    if farm.plan.reason is :copied(best) { expect best == game.past[0].example(best.village) }
  }

  expect game.current.farms.any(farm => farm.plan.reason is :copied(_))
}

fn Game.calendars(self) -> List<Calendar> { @current.farms.map(farm => farm.plan.calendar) }

test "a pledge made in January is kept at once, and can be withdrawn" {
  var game = Game.new(:petanu)
  expect game.persuade(0, :nonstop) and game.calendars()[0] == :nonstop
  expect game.persuade(0, none) and game == Game.new(:petanu)
}

test "a pledge made later waits for New Year, and binds the village for one year" {
  var game = Game.new(:petanu)
  game.play_month()
  expect game.persuade(0, :nonstop) and game.calendars()[0] == :early
  finish_year(edit game)
  expect game.calendars()[0] == :nonstop and game.pledges_left() == 2
  finish_year(edit game)
  expect game.current.farms[0].plan.reason is not :persuaded and game.pledges_left() == 3
}

test "a fourth village can't be persuaded, but one of the three can change its promise" {
  var game = Game.new(:petanu)
  for village in 0..3 { expect game.persuade(village, :late) }
  expect not game.persuade(3, :late)
  expect game.persuade(2, :rains)
  expect game.persuade(1, none) and game.persuade(3, :late)
}

test "a village that's released goes back to the neighbor that it would have copied" {
  var game = Game.new(:petanu)
  finish_year(edit game)
  left_alone = copy game
  village = each(0..8)
  expect game.persuade(village, :nonstop) and game.persuade(village, none)
  expect game == left_alone
}

test "any month but December can be taken back, in every year of every valley" {
  for before in every_month(each(Chapter.all)) {
    if before.month == 11 or before.status() is not :playing { continue }
    var game = copy before
    game.play_month()
    game.take_back(before)
    expect game == before
  }
}

test "taking back January leaves each pledge with its own year, even with three in both" {
  var game = Game.new(:petanu)
  for village in 0..3 { expect game.persuade(village, :rains) }
  january = copy game
  game.play_month()
  for village in 2..5 { expect game.persuade(village, :nonstop) }
  february = copy game

  game.take_back(january)
  expect game.pledges == january.pledges and game.calendars() == january.calendars()
  expect game.next_years_pledges() == february.pledges and not game.persuade(3, :rains)
  game.play_month()
  expect game == february

  game.take_back(january)
  expect game.persuade(2, none)
  finish_year(edit game)
  expect game.past[0].persuaded() == 2 and game.current.honors(february.pledges)
  finish_year(edit game)
  expect game.current.persuaded() == 0
}

// Shares out the first valley's water, and starts bringing its villages into step.
fn keep_in_step(edit game: Game) {
  share_by_fields(edit game)
  expect game.persuade(0, :middle) and game.persuade(1, :middle) and game.persuade(4, :middle)
}

test "an outbreak strikes its village in March" {
  var game = Game.new(:petanu)
  keep_in_step(edit game)
  for _ in 0..25 { game.play_month() }
  expect game.current.farms.all(farm => farm.pests < 1000)
  game.play_month()
  expect game.current.farms[game.valley().village_named("Pejeng")].pests == 1000
}

test "a drought lowers the river for just its year" {
  var game = Game.new(:petanu), januaries = List<Size>()
  keep_in_step(edit game)
  for _ in 0..5 {
    januaries.push(game.flow(0).gauges[0].arriving)
    finish_year(edit game)
  }

  expect januaries == [300, 300, 300, 255, 300]
}

test "every valley can be won" {
  var game = Game.new(each(Chapter.all))
  play_to_end(edit game)
  expect game.status() is :won
}

test "the first valley is won by just following its briefing" {
  var game = Game.new(:petanu)
  keep_in_step(edit game)
  while game.status() is :playing { game.play_month() }
  expect game.status() is :won
}

test "no valley is won by doing nothing, or by setting the weirs alone" {
  var game = Game.new(each(Chapter.all))
  if each(false, true) { share_by_fields(edit game) }
  while game.status() is :playing { game.play_month() }
  expect game.status() is :lost
}

test "one good example travels through a valley" {
  var guided = Game.new(:petanu), left_alone = Game.new(:petanu)
  expect guided.persuade(guided.valley().village_named("Pujung"), :early)
  for _ in 0..3 {
    finish_year(edit guided)
    finish_year(edit left_alone)
  }

  expect guided.past.map(year => year.planting(:early)) == [3, 4, 7]
  expect left_alone.past[2].planting(:early) == 0
}

type Move =
  | turn(weir: u8, Share)
  | plan(weir: u8, Month, Share?)
  | persuade(village: u8, Calendar?)
  | months(u8)

fn Game.make(edit self, move: Move) {
  match move {
    :turn(weir, share) => @set_share(weir % @shares.size, share)
    :plan(weir, month, share) => @set_own_share(weir % @shares.size, month, share)
    :persuade(village, calendar) => _ = @persuade(village % @pledges.size, calendar)
    :months(count) => for _ in 0..count % 30 {
      if @status() is :playing { @play_month() }
    }
  }
}

test "what the villages take and the sea gets is what the lake gave" (
  chapter: Chapter,
  moves: List<Move>,
) {
  var game = Game.new(chapter)
  for move in moves { game.make(move) }
  flow = game.flow(game.month)
  taken = game.valley().villages.sum(village => flow.gauges[village.site].taken)
  expect taken + flow.to_sea
    == game.troubles(game.past.size).water_from_lake(chapter.lake, game.month)
}
