// The dialog in which the player asks a village for a pledge.
import extra/term_ui as ui
import extra/tui { Run }
import ./app { App }
import ./calendar { Calendar }
import ./forecast { Prospect }
import ./game { Game, pledges_a_year }
import ./keys { is_typed }
import ./palette { faint, good, run, strong, width }
import ./widgets { line }

const choice_width = 49
const figure_width = 8

table advice(calendar: Calendar) -> Str {
  :early   => "rests May-Jun, Nov-Dec"
  :middle  => "rests Jun-Jul, Dec-Jan"
  :late    => "rests Jul-Aug, Jan-Feb"
  :rains   => "rests Sep-Dec"
  :nonstop => "three crops, no rest"
}

// The key for each choice. With no calendar, the village is left to follow its best neighbor.
table key_for(choice: Calendar?) -> Char {
  some(:early)   => '1'
  some(:middle)  => '2'
  some(:late)    => '3'
  some(:rains)   => '4'
  some(:nonstop) => '5'
  none           => '0'
}

pub fn show(edit app: App, village: Size) {
  title = "Persuade {app.game.valley().villages[village].name}"

  // If it were narrower, the panel's harvests would show beside its rows without their calendars.
  ui.dialog("persuasion", title, width: :fill, () => {
    show_choices(app.game, village)

    ui.label("Esc closes this.", style: faint)
    for calendar in Calendar.all {
      if is_typed(key_for(calendar)) { app.persuade(village, calendar) }
    }

    if is_typed(key_for(none)) { app.persuade(village, none) }
    if keys.closes_dialog(opened_by: 'p') { app.page = :map }
  })
}

fn show_choices(game: Game, village: Size) {
  year = game.pledge_year() + 1
  alone = forecast.of_pledge(game, village, none)
  ui.label("For year {year}. You have {game.pledges_left()} of {pledges_a_year} persuasions left.")
  ui.label("")
  months = "             JFMAMJJASOND"
  if alone is :valley_ends {
    ui.label("The valley would end first, so year {year} has no harvests to show.", style: strong)
    ui.label(months, style: faint)
  } else {
    name = game.valley().villages[village].name
    ui.label("What each choice would bring, in baskets a field.", style: faint)
    ui.label(months.pad_end(choice_width) + figures(name, "Valley"), style: faint)
  }

  for calendar in Calendar.all {
    mark = if game.open_pledges()[village] == calendar { "★" } else { " " }
    choice = [
      run("{key_for(calendar)} {mark}"),
      palette.badge(calendar),
      run(" {calendar.title.pad_end(8)}"),
    ]
    show_choice(
      choice + palette.strip(calendar) + [run("  {advice(calendar)}", faint)],
      forecast.of_pledge(game, village, calendar),
    )
  }

  // This harvest needs its calendar beside it, like any other.
  var leave: List<Run> = [run("{key_for(none)}  Leave it to follow its best neighbor")]
  if alone is :outcome(outcome) {
    leave += [run(" ("), palette.badge(outcome.calendar), run(")")]
  }

  show_choice(leave, alone)

  ui.label("")
  ui.text(
    "A pledge lasts a year. It can also hold a village to the calendar that it has.",
    style: faint,
  )
}

fn show_choice(choice: [Run], prospect: Prospect) {
  gap = run(" ".repeat(choice_width - width(choice)))
  ending = match prospect {
    :outcome(outcome) => {
      harvests = figures("{outcome.harvest}", "{outcome.average}")
      if outcome.is_festival { run("{harvests} ● festival", good) } else { run(harvests) }
    }
    :refused => run("would refuse".pad_start(2 * figure_width), faint)
    :valley_ends => run("")
  }

  line(choice + [gap, ending])
}

fn figures(village: Str, valley: Str) -> Text {
  village.pad_start(figure_width) + valley.pad_start(figure_width)
}
