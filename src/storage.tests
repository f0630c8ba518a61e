// `SaveFile` replaces only the game's own save, wherever the disk fails. overwriting.tests tries
// the same rule on the running game.
import system { FakeDisk }

with Fs, Disk, FileInfo, FileControl = FakeDisk.new()

const save_path = "saves/campaign.json"

// There are just three games, so that a file often matches an earlier save, or a later one.
type Version = Int where 0 <= it <= 2

fn version(number: Version) -> Game {
  var game = Game.new(:petanu)
  game.set_share(0, number)
  game
}

fn contents_of(number: Version) -> List<u8> { json.encode(version(number)).into_bytes() }

// A save makes fewer calls to the disk than this.
const most_calls = 30

type Call = Int where 0 <= it <= most_calls

// The game saves, perhaps on a disk that fails one call, or someone else changes the file.
type Step = save(Version) | save_failing(Version, Call) | replace(Version) | remove

// Takes the steps, and judges each save by what the game itself last put on the disk.
fn expect_only_own_saves_replaced(steps: [Step]) {
  Fs.files[save_path] = contents_of(0)
  var file = SaveFile.new("saves"), own = contents_of(0)
  expect file.load() == version(0)
  for step in steps {
    match step {
      :replace(number) => Fs.files[save_path] = contents_of(number)
      :remove => io.remove(save_path)
      :save(number) | :save_failing(number, _) => {
        before: List<u8>? = Fs.files.get(save_path)
        if step is :save_failing(_, call) { Fs.failing_calls = [call] }
        var is_saved = true
        file.save(version(number)) catch _ { is_saved = false }
        Fs.failing_calls = []

        after: List<u8>? = Fs.files.get(save_path)
        if before is not none and before != own {
          expect not is_saved and after == before
        } else if after == contents_of(number) {
          expect is_saved or step is :save_failing(_, _)
          own = contents_of(number)
        } else {
          expect not is_saved and after == before and step is :save_failing(_, _)
        }
      }
    }
  }
}

test "a save replaces just what the game last put there, whatever came before" (steps: [Step; 24]) {
  expect_only_own_saves_replaced(steps)
}

test "wherever a save fails, the game knows afterward which file is its own" {
  expect_only_own_saves_replaced([
    each(Step.replace(0), Step.remove),
    :save_failing(1, each(0..=most_calls)),
    :replace(each(0, 1)),
    :save(2),
  ])
}

test "saving goes on after a failure, even if the file couldn't be read just then" {
  Fs.files[save_path] = contents_of(0)
  var file = SaveFile.new("saves")
  expect file.load() == version(0)
  Fs.failing_calls = [each(0..=most_calls)] + List.filled(most_calls, 0)
  file.save(version(1)) catch _ {}
  Fs.failing_calls = []

  file.save(version(2))
  expect Fs.files[save_path] == contents_of(2)
}
