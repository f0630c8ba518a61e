// The warnings that a save failed, and that the terminal is too small.
import extra/term_ui as ui
import ./app { App }
import ./palette { warning }

// The smallest terminal that every page fits on.
const least_columns = 80
const least_rows = 24

// These float over any page or dialog, at the top and the bottom so that neither hides the other.
pub fn show(app: App, columns: Size, rows: Size) {
  if app.save_failure is some(reason) {
    ui.overlay(:top_right, () => ui.label(" Not saved: {reason} ", style: warning))
  }

  if columns < least_columns or rows < least_rows {
    needs = "Needs {least_columns} by {least_rows}"
    padded = " {needs} "
    ui.overlay(
      :bottom_right,
      () => ui.text(if padded.size <= columns { padded } else { needs }, style: warning),
    )
  }
}
