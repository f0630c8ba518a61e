// Helpers that run the real main on a simulated machine, with a terminal and a disk.
import extra/tui
import server/scenarios { HostProcess, becomes_true, start_command }
import ./main

pub const save_file = "saves/campaign.json"

// Runs the scene on a new machine, which has these environment variables.
pub fn on_machine(settings: [Str] = [], scene: fn()) {
  scenarios.run(main.main, autostart: false, settings: settings, scene)
}

// Starts the game on a terminal of 80 by 24, with its campaign in `save_file`.
pub fn start() -> HostProcess { start_command("--saves saves", has_terminal: true) }

// Returns what the game's terminal shows now.
pub fn frame(
  game: HostProcess,
  columns: tui.Dimension = 80,
  rows: tui.Dimension = 24,
) -> tui.Frame {
  var pane = tui.Pane.new(columns, rows, 0)
  _ = pane.push(game.terminal_output().bytes)
  pane.frame(0)
}

// Returns just its text.
pub fn screen(game: HostProcess, columns: tui.Dimension = 80, rows: tui.Dimension = 24) -> Text {
  frame(game, columns, rows).text()
}

// Types the keys, and waits for the screen to show the text.
pub fn type_until(game: HostProcess, keys: Str, expected: Str) {
  game.type_text(keys)
  expect becomes_true(5s, () => screen(game).contains(expected))
}
