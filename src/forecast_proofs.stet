// What exists only to be proved about forecasts. The program never runs any of it. A claim can't
// make moves itself, so these functions make them, and claim to return true.
part of forecast

// Playing a month never changes the forecast, and at New Year the game is just as foreseen.
pub fn comes_true(take game: Game) -> Bool {
  require game.status() is :playing

  claim result

  foreseen = year_end(game)
  game.play_month()
  if game.month == 0 { game == foreseen } else { year_end(game) == foreseen }
}

// If a choice has an outcome, the village agrees to it, and its year ends with just that outcome.
pub fn pledge_comes_true(take game: Game, village: Size, calendar: Calendar?) -> Bool {
  require game.status() is :playing, village < game.current.farms.size

  claim result

  :outcome(foreseen) = of_pledge(game, village, calendar) else return true
  if not game.persuade(village, calendar) { return false }

  ended = if game.month == 0 { year_end(game) } else { year_end(year_end(game)) }
  year = ended.past.size - 1
  farm = ended.past[year].farms[village]
  foreseen.calendar == farm.plan.calendar
    and foreseen.harvest == farm.crop.harvested
    and foreseen.average == ended.verdict(year).kept()
    and foreseen.is_festival == ended.had_festival(year)
}
