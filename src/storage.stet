// Keeps the campaign in a folder.
import io
import json
import ./game { Game }

pub type SaveFile {
  pub readonly path: Path,
  // What the game last loaded or wrote. Anything else in the file is someone else's.
  own: List<u8>? = none,
  // A save that fails may have taken effect or not, so it's kept here until the file has been seen.
  attempted: List<u8>? = none,
}

pub fn SaveFile.new(folder: Path) -> SaveFile { SaveFile { path: "{folder}/campaign.json" } }

// Returns none only if no campaign has been saved yet.
pub fn SaveFile.load(edit self) -> Game? {
  claim if succeeds and result is none { io.read failed io.Error { reason: :missing, .. } }

  contents = try @read()
  game = json.decode_saved<Game>(contents)
  @own = contents
  game
}

// Returns none if the file is missing.
fn SaveFile.read(self) -> List<u8>? {
  io.read(@path) catch io.Error { reason: :missing, .. } { return none }
}

// Fails with `:changed`, and leaves the file alone, if something else has written it.
pub fn SaveFile.save(edit self, game: Game) {
  contents = json.encode(game).into_bytes()
  path = copy @path
  io.update(path, found => {
    @settle_attempt(found)
    if found is some(earlier) and @own != earlier { fail io.error(path, :changed) }
    @attempted = contents
    contents
  }) catch e {
    // Look at once, before anything can replace the file. Failing that, the next save looks.
    @settle_attempt(@read() catch _ { fail e })
    fail e
  }

  @settle_attempt(contents)
}

// Given what's in the file now, decides whether the last attempt to save took effect.
fn SaveFile.settle_attempt(edit self, found: [u8]?) {
  if @attempted.take() is some(contents) and found == contents { @own = contents }
}
