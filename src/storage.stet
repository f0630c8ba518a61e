// Keeps the campaign in a folder.
import io
import json
import ./game { Game }

pub fn file_in(folder: Path) -> Path { "{folder}/campaign.json" }

// Returns none only if no campaign has been saved yet.
pub fn load(folder: Path) -> Game? {
  claim if succeeds and result is none { io.read failed io.Error { reason: :missing, .. } }

  contents = io.read(file_in(folder)) catch io.Error { reason: :missing, .. } { return none }
  json.decode_saved<Game>(contents)
}

pub fn save(folder: Path, game: Game) { io.save(file_in(folder), json.encode(game)) }
