// terraces [--saves FOLDER]
//
// Water for the Terraces, a game of shared water and spreading pests. The campaign is saved after
// every move, and carries on at the next start.
import cli
import io
import screen_io { ScreenIo }
import settings
import terminal
import extra/term_ui as ui
import ./app { App }
import ./game { Game }
import ./palette { Colors, TerminalColors }
import ./storage { SaveFile }
import ./view

// Guide Balinese villages through seasons of shared water and spreading pests.
data Options {
  saves: cli.File?,  // keep the campaign in this folder, and not in ~/.local/share/terraces
}

Options is cli.Cli { saves as "--saves FOLDER" }

// A save that can't be read is never overwritten, and nor is one that another copy is playing.
claim before SaveFile.save(_, _) { SaveFile.load returned _ and reserve returned _ }
claim never uses files except [files.read, SaveFile.save, reserve]

// How long the program has to finish after a signal such as SIGTERM.
const time_to_stop = 5s

type Failure { message: LogLine }

Failure is Shown {
  fn text(self) -> LogLine { @message }
}

// `last_tried` is the game as it was when it was loaded, or last given to `file.save`.
type State { app: App, file: SaveFile, last_tried: Game }

fn save_folder(options: Options) -> Path {
  options.saves?.path()
    else settings.path("XDG_DATA_HOME/terraces")
    else settings.path("HOME/.local/share/terraces")
    else fail Failure { message: "HOME isn't set, so name a folder with --saves" }
}

// Two games in one folder would overwrite each other's moves.
fn reserve(folder: Path) -> io.Lock {
  {
    io.make_folders(folder)
    io.lock("{folder}/", 0s)
  } catch e {
    if e.reason is :busy {
      fail Failure { message: "this campaign is already being played" }
    }

    fail Failure { message: "can't use the folder for saves: {e}" }
  }
}

// Play goes on after a failure, and the save is tried again at the next move and at the end.
fn autosave(edit state: State) {
  if state.app.game == state.last_tried { return }

  state.last_tried = state.app.game
  state.app.save_failure = none
  state.file.save(state.app.game) catch e { state.app.save_failure = "{e.reason}" }
}

fn play(folder: Path) -> ui.Ending {
  _lock = reserve(folder)
  var file = SaveFile.new(folder)
  saved = file.load() catch e {
    fail Failure { message: "can't read {file.path}, so it's left as it is: {e}" }
  }

  game = saved else Game.new(:petanu)
  var state = State { app: App.new(game), file, last_tried: game }
  (ending, received) = terminal.full_screen(time_to_stop, screen => with ScreenIo = screen.io() {
    options = ui.Options { uses_mouse: false, uses_alt: false }
    colors = TerminalColors { reported: ScreenIo.palette() }
    ui.run(edit state, options, (edit draft, edit provider) => with ui.View = edit provider {
      with Colors = colors { view.show(edit draft.app) }
      autosave(edit draft)
    })
  }) catch e {
    fail Failure { message: "can't use the terminal: {e}" }
  }

  // If a signal stopped the program, it exits by that signal once main has returned.
  if received is some(signal) { Signals.exit_with_signal(signal) }

  if state.app.save_failure is not none {
    state.file.save(state.app.game) catch e {
      fail Failure { message: "your latest moves weren't saved: {e}" }
    }
  }

  ending
}

// This is `pub` so that the tests in other files can run it.
pub fn main() -> u8 {
  options = cli.read<Options>("terraces") catch e { return cli.report(e) }
  ending = play(save_folder(options)) catch e { return io.report(1, "terraces: {e}") }
  match ending {
    :quit => 0
    :interrupted => 130  // as a shell reports Ctrl-C
  }
}
