// The two rows over the map: the date, the persuasions and festivals, and the year's troubles.
import extra/tui { Run }
import ./calendar { month_names }
import ./game { Game, pledges_a_year }
import ./layers { Lens }
import ./palette { bad, faint, plain, run, strong }
import ./troubles { Troubles }
import ./widgets { line, line_that_fits }
import ./words

pub fn show(game: Game, lens: Lens) {
  date = lens.past_year.map(year => "Looking back at year {year + 1}")
    else "{month_names[game.month]}, year {game.past.size + 1}"
  persuasions = if game.has_year_to_plan() { game.pledges_left() } else { 0 }
  line([
    run("{game.chapter.title} valley", strong),
    run("  {date} of {game.chapter.years}"),
    run("  Persuasions ", faint),
    run("★".repeat(persuasions) + "☆".repeat(pledges_a_year - persuasions)),
    run("  Festivals ", faint),
    run(
      "●".repeat(game.festivals()) + "○".repeat(game.chapter.goal().festivals - game.festivals())
    ),
  ])

  line_that_fits(() => outlook(game, lens, "Next year"), () => outlook(game, lens, "Next"))
}

// The troubles of the year on the map, and of the next if that's still to come.
fn outlook(game: Game, lens: Lens, next_title: Str) -> List<Run> {
  year = lens.year(game)
  var runs = announcement(game, year, if lens.past_year is none { "Now" } else { "Then" })
  if game.troubles(year).quota > 0 {
    runs.push(run(" (has {game.year(year).planting(:nonstop)})"))
  }

  if lens.past_year is none and year + 1 < game.chapter.years {
    runs += announcement(game, year + 1, "  {next_title}")
  }

  runs
}

fn announcement(game: Game, year: Size, title: Str) -> List<Run> {
  troubles = game.troubles(year)
  [
    run("{title}: ", faint),
    run(words.troubles(troubles), if troubles == Troubles {} { plain } else { bad }),
  ]
}
