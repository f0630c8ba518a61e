// A slow, plain version of the rules, which the game has to agree with after every month. It has
// its own numbers, and takes only the valleys' descriptions from the game.
import json
import ./app { App }
import ./calendar { Calendar, Month }
import ./chapter { Chapter, troubles_in }
import ./game { Game }
import ./priest { every_month }
import ./river { Share }
import ./year { Farm }

// Flooded, green, heading, ripe or fallow, from January on.
pub table stages(calendar: Calendar) -> Str {
  :early   => "fghr..fghr.."
  :middle  => ".fghr..fghr."
  :late    => "..fghr..fghr"
  :rains   => "fghrfghr...."
  :nonstop => "fghrfghrfghr"
}

table Rates | water: Int | dry_loss: Int | breeding: Int {
  flooded   | 4          | 40            | 160
  growing   | 2          | 30            | 220
  ripe      | 0          | 0             | 160
  fallow    | 0          | 0             | 20
}

fn rates(farm: Farm, month: Size) -> Rates {
  match stages(farm.plan.calendar)[month] {
    'f' => :flooded
    'g' | 'h' => :growing
    'r' => :ripe
    else => :fallow
  }
}

const seasons = [120, 120, 115, 105, 95, 85, 80, 80, 80, 85, 100, 115]

pub fn water_needed(game: Game, month: Size, village: Size) -> Int {
  game.valley().villages[village].fields * rates(game.current.farms[village], month).water
}

pub fn tenths_west(game: Game, month: Size, weir: Size) -> Int {
  if game.own_shares[weir][month] is some(own) { own } else { game.shares[weir] }
}

// Finds the water that reaches a site by looking upstream, where the game pours it downstream.
pub fn water_at(game: Game, month: Size, position: Size) -> Int {
  sites = game.valley().sites
  above = sites.find_where(site => site.west == position or site.east == position) else {
    drought = troubles_in(game.chapter, game.past.size).drought_percent
    return game.chapter.lake * seasons[month] * (100 - drought) / 10_000
  }

  water = water_at(game, month, above)
  match sites[above].place {
    :village(at) => max(water - water_needed(game, month, at), 0)
    :weir(at) => {
      west = water * tenths_west(game, month, at) / 10
      if sites[above].west == position { west } else { water - west }
    }
  }
}

pub fn water_taken(game: Game, month: Size, village: Size) -> Int {
  site = game.valley().villages[village].site
  min(water_needed(game, month, village), water_at(game, month, site))
}

fn pests_bred(game: Game, village: Size) -> Int {
  farm = game.current.farms[village]
  (farm.pests * rates(farm, game.month).breeding / 100).clamp(10, 1000)
}

fn after_month(game: Game, at: Size) -> Farm {
  village = game.valley().villages[at]
  troubles = troubles_in(game.chapter, game.past.size)
  var farm = game.current.farms[at]
  now = rates(farm, game.month)
  if now is :flooded {
    farm.crop.standing = if troubles.quota > 0 and farm.plan.calendar is :nonstop {
      120
    } else {
      100
    }
  }

  needed = water_needed(game, game.month, at)
  missing = needed - water_taken(game, game.month, at)
  withered = if missing == 0 { 0 } else { min(now.dry_loss * missing / needed, farm.crop.standing) }
  eaten = (farm.crop.standing - withered) * farm.pests * 3 / 10_000
  farm.crop.standing -= u16(withered + eaten)
  farm.crop.lost_to_thirst += u16(withered)
  farm.crop.lost_to_pests += u16(eaten)
  if now is :ripe { farm.crop.harvested += replace(edit farm.crop.standing, 0) }

  nearby = village.neighbors.sum(other => pests_bred(game, other)) / village.neighbors.size
  farm.pests = (7 * pests_bred(game, at) + 3 * nearby) / 10
  if game.month == 1 and troubles.outbreak == village.name { farm.pests = 1000 }
  farm
}

// Returns the neighbor whom a village would follow after a year, if any did better.
pub fn best_neighbor(game: Game, year: Size, village: Size) -> Size? {
  farms = game.past[year].farms
  own = farms[village]
  game.valley().villages[village].neighbors
    .filter(other => farms[other].crop.harvested > own.crop.harvested)
    .min_by(
      other => (
        -Int(farms[other].crop.harvested),
        farms[other].plan.calendar != own.plan.calendar,
        other,
      )
    )
}

pub data Outcome { kept: Int, levy: Int, poorest: Int, is_festival: Bool }

pub fn outcome(game: Game, year: Size) -> Outcome {
  (farms, villages) = (game.past[year].farms, game.valley().villages)
  harvests = farms.map(farm => Int(farm.crop.harvested))
  every_field =
    List.filled_by(farms.size, at => List.filled(villages[at].fields, harvests[at])).join([])
  average = every_field.sum() / every_field.size
  nonstop = farms.count(farm => farm.plan.calendar is :nonstop)
  kept = max(average - 15 * max(troubles_in(game.chapter, year).quota - nonstop, 0), 0)
  poorest = harvests.sorted()[0]
  goal = game.chapter.goal()
  Outcome {
    kept,
    levy: average - kept,
    poorest,
    is_festival: kept >= goal.average and poorest >= goal.poorest,
  }
}

// Plays a month, and expects just what the model says.
fn play_checked(edit game: Game) {
  before = copy game
  year = before.past.size
  game.play_month()

  expect (game.past.size * 12 + game.month, game.shares, game.own_shares)
    == (year * 12 + before.month + 1, before.shares, before.own_shares)
  expect game.year(year).farms
    == List.filled_by(game.current.farms.size, at => after_month(before, at))
  if game.month > 0 { return }

  expected = outcome(game, year)
  expect game.verdict(year).kept() == expected.kept
  expect game.festivals() == before.festivals() + Int(expected.is_festival)
  ended = game.past[year].farms
  for at, farm in game.current.farms {
    followed = best_neighbor(game, year, at) else at
    expect farm.plan.calendar
      == (before.next_years_pledges()[at] else ended[followed].plan.calendar)
    expect farm.pests == ended[at].pests
  }
}

test "every month of every valley goes as the model says" {
  for game in every_month(each(Chapter.all)) {
    var played = copy game
    if played.status() is :playing { play_checked(edit played) }
  }
}

type Move =
  | turn(weir: u8, Share)
  | plan(weir: u8, Month, Share?)
  | persuade(village: u8, Calendar?)
  | months(u8)

test "any play goes as the model says" (chapter: Chapter, moves: List<Move>) {
  var game = Game.new(chapter)
  for move in moves {
    match move {
      :turn(weir, share) => game.set_share(weir % game.shares.size, share)
      :plan(weir, month, share) => game.set_own_share(weir % game.shares.size, month, share)
      :persuade(village, calendar) => _ = game.persuade(village % game.current.farms.size, calendar)
      :months(count) => for _ in 0..count % 30 {
        if game.status() is :playing { play_checked(edit game) }
      }
    }
  }
}

type Count = Int where 1 <= it <= 12

type Step =
  | plan(weir: u8, Month, Share?)
  | turn(weir: u8, Share)
  | persuade(village: u8, Calendar?)
  | play(Count)
  | take_back(Count)
  | restart

// This keeps each pledge under its year and the farms under their date, so nothing has to move.
test "any play with months taken back goes as the model says" (
  chapter: Chapter,
  steps: [Step; 20],
) {
  var app = App.new(Game.new(chapter)), date = 0, started = 0
  var pledged = Map<(Int, Int), Calendar>(), farms_on = Map<Int, List<Farm>>()
  (weirs, villages) = (app.game.shares.size, app.game.current.farms.size)
  for step in steps {
    match step {
      :plan(weir, month, share) => app.game.set_own_share(weir % weirs, month, share)
      :turn(weir, share) => app.game.set_share(weir % weirs, share)
      :persuade(village, calendar) => if app.game.persuade(village % villages, calendar) {
        key = (date.ceil_div(12), village % villages)
        if calendar is some(promised) {
          pledged[key] = promised
        } else {
          _ = pledged.swap_remove(key)
        }
      }
      :play(count) => for _ in 0..count {
        if app.game.status() is not :playing { break }
        farms_on[date] = app.game.current.farms
        var expected = copy app.game
        play_checked(edit expected)
        app.next_month()
        expect app.game == expected
        date += 1
      }
      :take_back(count) => {
        before = copy app.game
        farms_on[date] = before.current.farms
        for _ in 0..count { app.take_back_month() }
        date = max(date - count, max(started, date - date % 12))
        expect app.game.current.farms == farms_on.get(date) and app.game.past == before.past
        expect app.game.shares == before.shares and app.game.own_shares == before.own_shares
      }
      :restart => {
        app = App.new(json.decode_saved<Game>(json.encode(app.game)))
        started = date
      }
    }

    expect (app.game.past.size, app.game.month) == (date / 12, date % 12)
    for at, farm in app.game.current.farms {
      expect pledged.get((date / 12, at))
        == if farm.plan.reason is :persuaded { farm.plan.calendar } else { none }
      expect pledged.get((date / 12 + 1, at)) == app.game.next_years_pledges()[at]
    }
  }
}
