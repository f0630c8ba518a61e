// Keeps the campaign in a folder.
import io
import json
import ./game { Game }

pub type SaveFile {
  pub readonly path: Path,
  // What the file may hold if nothing else has written it. A save that fails may have taken effect
  // or not, so this has both what the latest one found and what it tried to write.
  own_contents: List<List<u8>> = [],
}

pub fn SaveFile.new(folder: Path) -> SaveFile { SaveFile { path: "{folder}/campaign.json" } }

// Returns none only if no campaign has been saved yet.
pub fn SaveFile.load(edit self) -> Game? {
  claim if succeeds and result is none { io.read failed io.Error { reason: :missing, .. } }

  contents = io.read(@path) catch io.Error { reason: :missing, .. } { return none }
  game = json.decode_saved<Game>(contents)
  @own_contents = [contents]
  game
}

// Fails with `:changed`, and leaves the file alone, if something else has written it.
pub fn SaveFile.save(edit self, game: Game) {
  contents = json.encode(game).into_bytes()
  io.update(@path, found => {
    if found is some(earlier) {
      if not @own_contents.has(earlier) { fail io.error(@path, :changed) }
      @own_contents = [earlier, contents]
    } else {
      @own_contents = [contents]
    }

    contents
  })
}
