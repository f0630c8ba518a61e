// Looks ahead by playing a copy of the game, so that a forecast has no rules of its own.
part forecast_proofs

import ./calendar { Calendar }
import ./crop { Baskets }
import ./game { Game }

// Returns the game as it will be at New Year, if the player changes nothing more.
pub fn year_end(game: Game) -> Game {
  require game.status() is :playing

  claim result.chapter == game.chapter
  claim result.past.size == game.past.size + 1 and result.month == 0

  var next = copy game

  // The test that the valley is still being played stays, since `Verdict.new` isn't proved free of
  // panics.
  // allow(slow-guard): it reads at most ten years, for each of at most twelve months.
  next.play_month()
  if next.month == 0 { next } else { year_end(next) }
}

// How a year turns out for one village, and for the valley after any levy.
pub data Outcome { calendar: Calendar, harvest: Baskets, average: Int, is_festival: Bool }

pub type Prospect =
  | outcome(Outcome)
  | refused      // Too many others have pledged.
  | valley_ends  // It's won or lost before the year that the pledge is for.

// Returns what would come of a pledge, or of leaving the village alone if the calendar is none, in
// the year that it counts for.
pub fn of_pledge(game: Game, village: Size, calendar: Calendar?) -> Prospect {
  require game.status() is :playing, village < game.current.farms.size

  var trial = copy game
  agrees = trial.persuade(village, calendar)
  if trial.month > 0 { trial = year_end(trial) }
  if trial.status() is not :playing { return :valley_ends }
  if not agrees { return :refused }

  (year, ahead) = (game.pledge_year(), year_end(trial))
  farm = ahead.past[year].farms[village]
  :outcome(Outcome {
    calendar: farm.plan.calendar,
    harvest: farm.crop.harvested,
    average: ahead.verdict(year).kept(),
    is_festival: ahead.had_festival(year),
  })
}
