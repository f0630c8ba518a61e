// Helpers that read a screen: its rows, its panel, its terraces and its colors.
import colors { ColorSupport }
import extra/tui { Color, Frame, Style }
import ./game { Game }
import ./layout { Layout }

// Returns what a row has from the first column up to the end one. A row has no trailing spaces, so
// that may be shorter than was asked for.
pub fn cut_columns(row: Str, first: Size, end: Size) -> Text {
  marks = row.char_list()
  marks[min(first, marks.size)..min(end, marks.size)].map(mark => "{mark}").join("")
}

// Returns the column at which the text first begins in a row.
pub fn column_of(row: Str, text: Str) -> Size {
  (before, some(_)) = row.cut_text(text) else panic("the row has no such text")
  before.char_count()
}

// Where the panel begins, on a screen of 80 columns.
pub const panel_column = 51

// Returns the rows of the panel beside the map, on a screen of 80 by 24.
pub fn panel_rows(screen: Str) -> List<Text> {
  screen.lines()[2..22].map(row => cut_columns(row, panel_column, 80))
}

// Returns the panel's words, with its line breaks as spaces.
pub fn panel_words(screen: Str) -> Text { squeezed(panel_rows(screen).join(" ")) }

// Returns the words of a screen or a row, with one space between each.
pub fn squeezed(text: Str) -> Text { text.words().list().join(" ") }

// Returns the first row that begins with this word, as it's laid out.
pub fn spaced_row_of(screen: Str, word: Str) -> Text {
  screen.lines().first_where(row => row.words().first() == word) else panic("no such row")
}

// Returns just the words of that row.
pub fn row_of(screen: Str, word: Str) -> Text { squeezed(spaced_row_of(screen, word)) }

// Returns the column and row at the center of a village's lowest terrace, on a screen of 80 by 24.
fn terrace_center(game: Game, village: Size) -> (Int, Int) {
  valley = game.valley()
  spot = valley.sites[valley.villages[village].site].spot
  layout = Layout.new(valley, 50, 20)
  (layout.column(spot), 2 + layout.top(spot) + layout.village_rows - 1)
}

// Returns the middle of that terrace.
pub fn terrace(screen: Str, game: Game, village: Size) -> Text {
  (column, row) = terrace_center(game, village)
  cut_columns(screen.lines()[row], column - 4, column + 5)
}

// Returns the figures or the name that are written on that terrace.
pub fn note(screen: Str, game: Game, village: Size) -> Text {
  marks = "_*≈│┃┊ ".char_list()
  terrace(screen, game, village).char_list().filter(c => not marks.has(c)).map(c => "{c}").join("")
}

// Expects a page to give the valley's average, and its poorest village's harvest.
pub fn expect_outcome(screen: Str, average: Int, poorest: Str, harvest: Int) {
  expect screen.contains("The valley has {average} baskets a field")
  expect screen.contains("The poorest village, {poorest}, has {harvest}.")
}

pub data Cell { mark: Char, style: Style }

pub fn cells(frame: Frame) -> List<List<Cell>> {
  frame.runs().map(row => row.flat_map(part => part.text.char_list()
    .map(mark => Cell { mark, style: part.style })))
}

// Returns a frame's cells as a terminal with these colors would show them.
pub fn as_shown(frame: Frame, support: ColorSupport) -> List<List<Cell>> {
  var display = tui.Display.new(tui.Modes { palette: support })
  var pane = tui.Pane.new(frame.columns, frame.rows, 0)
  _ = pane.push(display.draw(frame).bytes)
  cells(pane.frame(0))
}

// Returns the cells of the middle of a village's lowest terrace.
pub fn terrace_cells(screen: [List<Cell>], game: Game, village: Size) -> List<Cell> {
  (column, row) = terrace_center(game, village)
  copy screen[row][column - 4..column + 5]
}

const basic_colors: [Color; 8] = [:black, :red, :green, :yellow, :blue, :magenta, :cyan, :white]

// Some terminals of 16 colors, such as Linux's console, have no bright backgrounds. So a bright
// color doesn't count as different from its plain one.
pub fn hue(color: Color) -> Color {
  if color is :numbered(number) and number < 16 { basic_colors[number % 8] } else { color }
}

// Whether the mark stands out from its background. It does in the terminal's own colors.
pub fn Cell.is_visible(self) -> Bool {
  @style.background is :usual or hue(@style.color) != hue(@style.background)
}

// Whether there's such a mark among the cells, and every one of them can be seen.
pub fn shows(area: [Cell], mark: Char) -> Bool {
  marked = area.filter(cell => cell.mark == mark)
  not marked.is_empty() and marked.all(cell => cell.is_visible())
}
