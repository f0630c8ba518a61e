// Reads the keys that several pages share, and shows a page's key line.
//
// A key goes only to the first handler that asks for it.
import extra/term_ui as ui
import extra/tui { Run }
import ./app { Direction }
import ./palette { faint, run, strong }
import ./widgets { line }

pub fn is_typed(key: Char) -> Bool { ui.is_pressed(:char(key)) }

pub fn closes_page() -> Bool { ui.is_pressed(:enter) or ui.is_pressed(:escape) }

// Call this inside the dialog. While one is open, only the handlers inside it get keys, so this `q`
// never reaches the one in `view.show` that quits.
pub fn closes_dialog(opened_by: Char) -> Bool {
  ui.is_pressed(:escape) or is_typed(opened_by) or is_typed('q')
}

// Returns the tenths that a key sends west.
pub fn turn() -> Int? {
  if is_typed('<') or is_typed(',') { return 1 }
  if is_typed('>') or is_typed('.') { return -1 }
  none
}

pub fn arrow() -> Direction? {
  if ui.is_pressed(:left) { return :left }
  if ui.is_pressed(:right) { return :right }
  if ui.is_pressed(:up) { return :up }
  if ui.is_pressed(:down) { return :down }
  none
}

// Shows a row of keys, each with what it does.
pub fn show(keys: [(Str, Str)]) { line(key_line(keys)) }

pub fn key_line(keys: [(Str, Str)]) -> List<Run> {
  hints = keys.map(((key, action)) => {
    var hint: List<Run> = [run(key, strong)]
    if not action.is_empty() { hint.push(run(" {action}", faint)) }
    hint
  })

  hints.join([run("  ", faint)])
}
