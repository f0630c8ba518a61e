// The state of the interface, and what the player can do to it.
import ./game { Game }

pub data App { game: Game }

pub fn App.new(take game: Game) -> App { App { game } }

pub fn App.next_month(edit self) {
  if @game.status() is :playing { @game.play_month() }
}
