// The pieces that every page is built from.
import extra/term_ui as ui
import extra/tui { Run }
import ./palette { width }

// Fills the screen down to the key line.
pub fn page(content: fn()) { ui.column(height: :fill, content) }

// One row of styled text, which never wraps.
pub fn line(take runs: List<Run>) { ui.styled_text(runs, wraps: false) }

// Shows the long line if it fits, or else the short one.
pub fn line_that_fits(long: fn() -> List<Run>, short: fn() -> List<Run>) {
  ui.with_size(height: :fixed(1), (columns, _) => {
    runs = long()
    line(if width(runs) <= columns { runs } else { short() })
  })
}
