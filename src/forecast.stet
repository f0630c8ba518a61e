// Looks ahead by playing a copy of the game, so that a forecast has no rules of its own.
import ./game { Game }

// Returns the game as it will be at New Year, if the player changes nothing more.
pub fn year_end(game: Game) -> Game {
  require game.status() is :playing

  var ahead = copy game
  for _ in game.month..12 { ahead.play_month() }
  ahead
}
