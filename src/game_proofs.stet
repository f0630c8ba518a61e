// What exists only to be proved about a game. The program never runs any of it. A claim can't make
// moves itself, so `replayed` makes them, and has the claim about what comes of them.
part of game

// Takes back a month for each of the earlier games, and plays them all again. Returns none unless
// those games led to this one.
pub fn replayed(game: Game, earlier: [Game]) -> Game? {
  claim if result is some(again) { again == game }

  before = earlier.last() else return game
  if not before.led_to(game) { return none }

  var taken_back = copy game
  taken_back.take_back(before)
  var played = try replayed(taken_back, earlier[..earlier.size - 1])
  prove played.flow(before.month) == before.flow(before.month)
  played.play_month()
  prove every at, farm in played.current.farms { farm == game.current.farms[at] }
  played
}

// Whether playing this month gave the later game its farms, with the shares that its plan still has
// for that month. Its pledges and the rest of its plan may have changed in any way.
fn Game.led_to(self, later: Game) -> Bool {
  var played = copy self
  played.play_month()
  played.current == later.current and @shares_in(@month) == later.shares_in(@month)
}

proof fn one_festival_a_year(chapter: Chapter, before: [Year], after: [Year]) {
  require after.size == before.size + 1 and before.is_prefix_of(after)

  claim if festivals(chapter, before) returns had and festivals(chapter, after) returns has {
    has <= had + 1
  }
}

// No game is refused when it's read back, whether it was begun here or loaded from any save.
pub proof fn every_game_is_accepted(game: Game) {
  claim if Game.from_stand_in(game.stand_in()) returns loaded { loaded == game }
}
