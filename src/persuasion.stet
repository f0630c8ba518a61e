// The dialog in which the player asks a village for a pledge.
import extra/term_ui as ui
import ./calendar { Calendar }
import ./game { Game, pledges_a_year }
import ./palette { faint, run }
import ./panel { line, strip }

table advice(calendar: Calendar) -> Str {
  :early   => "rests May-Jun, Nov-Dec"
  :middle  => "rests Jun-Jul, Dec-Jan"
  :late    => "rests Jul-Aug, Jan-Feb"
  :rains   => "rests Sep-Dec"
  :nonstop => "three crops, no rest"
}

pub fn show(game: Game, village: Size) {
  ui.label(
    "For year {game.pledge_year() + 1}. You have {game.pledges_left()} of {pledges_a_year} persuasions left."
  )
  ui.label("")
  ui.label("             JFMAMJJASOND", style: faint)
  for at, calendar in Calendar.all {
    mark = if game.pledges[village] == calendar { "★" } else { " " }
    choice = [run("{at + 1} {mark}"), palette.badge(calendar), run(" {calendar.title.pad_end(8)}")]
    line(choice + strip(calendar) + [run("  {advice(calendar)}", faint)])
  }

  ui.label("0  Leave it to follow its best neighbor")
  ui.label("")
  ui.text(
    "A pledge lasts a year. It can also hold a village to the calendar that it has.",
    style: faint,
  )
  ui.label("Esc closes this.", style: faint)
}
