// A temple priest for tests, who plays as a careful person might. He sets each weir once, by the
// fields below it, and picks his pledges one at a time, by looking two years ahead.
import ./calendar { Calendar }
import ./game { Game, pledges_a_year }

pub fn finish_year(edit game: Game) {
  for _ in game.month..12 { game.play_month() }
}

pub fn share_by_fields(edit game: Game) {
  valley = game.chapter.valley()
  for at, weir in valley.weirs {
    site = valley.sites[weir.site]
    west = valley.villages_from(site.west).sum(village => valley.villages[village].fields)
    east = valley.villages_from(site.east).sum(village => valley.villages[village].fields)
    game.set_share(at, (20 * west + west + east) / (2 * (west + east)))
  }
}

fn prospects(take game: Game) -> Int {
  var score = 0
  for _ in 0..2 {
    if game.status() is not :playing { break }
    finish_year(edit game)
    verdict = game.verdict(game.past.size - 1)
    score += 5 * verdict.kept() + verdict.poorest_harvest
  }

  score + if game.status() is :won { 10_000 } else { 0 }
}

fn add_best_pledge(edit game: Game) {
  var best = copy game, best_score = prospects(game)
  for village in 0..game.pledges.size {
    for calendar in Calendar.all {
      var trial = copy game
      if not trial.persuade(village, calendar) { continue }
      score = prospects(trial)
      if score > best_score { (best, best_score) = (trial, score) }
    }
  }

  game = best
}

pub fn play_to_end(edit game: Game) {
  share_by_fields(edit game)
  while game.status() is :playing {
    for _ in 0..pledges_a_year { add_best_pledge(edit game) }
    finish_year(edit game)
  }
}
