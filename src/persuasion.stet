// The dialog in which the player asks a village for a pledge.
import extra/term_ui as ui
import extra/tui { Run }
import ./calendar { Calendar }
import ./forecast { Prospect }
import ./game { Game, pledges_a_year }
import ./palette { faint, good, run, strong, width }
import ./widgets { line }

const choice_width = 49
const figure_width = 8

table advice(calendar: Calendar) -> Str {
  :early   => "rests May-Jun, Nov-Dec"
  :middle  => "rests Jun-Jul, Dec-Jan"
  :late    => "rests Jul-Aug, Jan-Feb"
  :rains   => "rests Sep-Dec"
  :nonstop => "three crops, no rest"
}

pub fn show(game: Game, village: Size) {
  year = game.pledge_year() + 1
  alone = forecast.of_pledge(game, village, none)
  ui.label("For year {year}. You have {game.pledges_left()} of {pledges_a_year} persuasions left.")
  ui.label("")
  months = "             JFMAMJJASOND"
  if alone is :valley_ends {
    ui.label("The valley would end first, so year {year} has no harvests to show.", style: strong)
    ui.label(months, style: faint)
  } else {
    name = game.valley().villages[village].name
    ui.label("What each choice would bring, in baskets a field.", style: faint)
    ui.label(months.pad_end(choice_width) + figures(name, "Valley"), style: faint)
  }

  for at, calendar in Calendar.all {
    mark = if game.pledges[village] == calendar { "★" } else { " " }
    choice = [run("{at + 1} {mark}"), palette.badge(calendar), run(" {calendar.title.pad_end(8)}")]
    show_choice(
      choice + palette.strip(calendar) + [run("  {advice(calendar)}", faint)],
      forecast.of_pledge(game, village, calendar),
    )
  }

  // This harvest needs its calendar beside it, like any other.
  var leave: List<Run> = [run("0  Leave it to follow its best neighbor")]
  if alone is :outcome(outcome) {
    leave += [run(" ("), palette.badge(outcome.calendar), run(")")]
  }

  show_choice(leave, alone)

  ui.label("")
  ui.text(
    "A pledge lasts a year. It can also hold a village to the calendar that it has.",
    style: faint,
  )
  ui.label("Esc closes this.", style: faint)
}

fn show_choice(choice: [Run], prospect: Prospect) {
  gap = run(" ".repeat(choice_width - width(choice)))
  ending = match prospect {
    :outcome(outcome) => {
      harvests = figures("{outcome.harvest}", "{outcome.average}")
      if outcome.is_festival { run("{harvests} ● festival", good) } else { run(harvests) }
    }
    :refused => run("would refuse".pad_start(2 * figure_width), faint)
    :valley_ends => run("")
  }

  line(choice + [gap, ending])
}

fn figures(village: Str, valley: Str) -> Text {
  village.pad_start(figure_width) + valley.pad_start(figure_width)
}
