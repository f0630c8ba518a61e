// A temple priest for tests, who plays as a careful person might. He sets each weir once, by the
// fields below it, and picks his pledges one at a time, by looking two years ahead.
import ./calendar { Calendar }
import ./chapter { Chapter }
import ./game { Game, pledges_a_year }

pub fn finish_year(edit game: Game) {
  for _ in game.month..12 { game.play_month() }
}

pub fn share_by_fields(edit game: Game) {
  valley = game.chapter.valley()
  for at, weir in valley.weirs {
    site = valley.sites[weir.site]
    west = valley.villages_from(site.west).sum(village => valley.villages[village].fields)
    east = valley.villages_from(site.east).sum(village => valley.villages[village].fields)
    game.set_share(at, (20 * west + west + east) / (2 * (west + east)))
  }
}

fn prospects(take game: Game) -> Int {
  var score = 0
  for _ in 0..2 {
    if game.status() is not :playing { break }
    finish_year(edit game)
    verdict = game.verdict(game.past.size - 1)
    score += 5 * verdict.kept() + verdict.poorest_harvest
  }

  score + if game.status() is :won { 10_000 } else { 0 }
}

fn add_best_pledge(edit game: Game) {
  var best = copy game, best_score = prospects(game)
  for village in 0..game.current.farms.size {
    for calendar in Calendar.all {
      var trial = copy game
      if not trial.persuade(village, calendar) { continue }
      score = prospects(trial)
      if score > best_score { (best, best_score) = (trial, score) }
    }
  }

  game = best
}

pub fn play_to_end(edit game: Game) {
  share_by_fields(edit game)
  while game.status() is :playing {
    for _ in 0..pledges_a_year { add_best_pledge(edit game) }
    finish_year(edit game)
  }
}

// Returns a game as it stands before each month of all its valley's years, and then at its end.
// One festival short of winning, the priest turns the weirs badly, so that no year is left out.
pub fn every_month(chapter: Chapter) -> List<Game> {
  var game = Game.new(chapter), games = List<Game>()
  share_by_fields(edit game)
  for _ in 0..chapter.years {
    if game.festivals() < chapter.goal().festivals - 1 {
      for _ in 0..pledges_a_year { add_best_pledge(edit game) }
    } else {
      for weir in 0..game.shares.size {
        game.set_share(weir, if weir % 2 == 0 { 2 } else { 9 })
      }
    }

    for _ in 0..12 {
      games.push(game)
      game.play_month()
    }
  }

  games + [game]
}

// Returns that game once it has all its years behind it.
pub fn finished(chapter: Chapter) -> Game { every_month(chapter)[12 * chapter.years] }

// Returns that game at one month in every five, so that all years and all months are among them.
// Each comes once as it is, and once with a plan.
pub fn some_months(chapter: Chapter) -> List<Game> {
  every_month(chapter)
    .filter(game => (12 * game.past.size + game.month) % 5 == 0 and game.status() is :playing)
    .flat_map(game => [game, with_uneven_plan(game)])
}

// Gives two months in three their own shares, which differ by weir and by month.
pub fn with_uneven_plan(take game: Game) -> Game {
  for weir in 0..game.shares.size {
    for month in 0..12 {
      if (weir + month) % 3 > 0 { game.set_own_share(weir, month, (3 * weir + 4 * month) % 11) }
    }
  }

  game
}
