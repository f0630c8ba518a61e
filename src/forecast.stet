// Looks ahead by playing a copy of the game, so that a forecast has no rules of its own.
import ./calendar { Calendar }
import ./crop { Baskets }
import ./game { Game }

// Returns the game as it will be at New Year, if the player changes nothing more.
pub fn year_end(game: Game) -> Game {
  require game.status() is :playing

  claim result.chapter == game.chapter
  claim result.past.size == game.past.size + 1 and result.month == 0

  var next = copy game
  next.play_month()
  if next.month == 0 { next } else { year_end(next) }
}

// Playing a month never changes the forecast, and at New Year the game is just as foreseen. This
// and `pledge_comes_true` are here only to be proved, since a claim can't make moves itself.
pub fn comes_true(take game: Game) -> Bool {
  require game.status() is :playing

  claim result

  foreseen = year_end(game)
  game.play_month()
  if game.month == 0 { game == foreseen } else { year_end(game) == foreseen }
}

// How a year turns out for one village, and for the valley after any levy.
pub data Outcome { calendar: Calendar, harvest: Baskets, average: Int, is_festival: Bool }

pub type Prospect =
  | outcome(Outcome)
  | refused      // Too many others have pledged.
  | valley_ends  // It's won or lost before the year that the pledge is for.

// Returns what would come of a pledge, or of leaving the village alone if the calendar is none, in
// the year that it counts for.
pub fn of_pledge(game: Game, village: Size, calendar: Calendar?) -> Prospect {
  require game.status() is :playing, village < game.pledges.size

  var trial = copy game
  agrees = trial.persuade(village, calendar)
  if trial.month > 0 { trial = year_end(trial) }
  if trial.status() is not :playing { return :valley_ends }
  if not agrees { return :refused }

  (year, ahead) = (game.pledge_year(), year_end(trial))
  farm = ahead.past[year].farms[village]
  :outcome(Outcome {
    calendar: farm.plan.calendar,
    harvest: farm.crop.harvested,
    average: ahead.verdict(year).kept(),
    is_festival: ahead.had_festival(year),
  })
}

// If a choice has an outcome, the village agrees to it, and its year ends with just that outcome.
pub fn pledge_comes_true(take game: Game, village: Size, calendar: Calendar?) -> Bool {
  require game.status() is :playing, village < game.pledges.size

  claim result

  :outcome(foreseen) = of_pledge(game, village, calendar) else return true
  if not game.persuade(village, calendar) { return false }

  ended = if game.month == 0 { year_end(game) } else { year_end(year_end(game)) }
  year = ended.past.size - 1
  farm = ended.past[year].farms[village]
  foreseen.calendar == farm.plan.calendar
    and foreseen.harvest == farm.crop.harvested
    and foreseen.average == ended.verdict(year).kept()
    and foreseen.is_festival == ended.had_festival(year)
}
