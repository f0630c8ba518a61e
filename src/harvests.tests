// Wherever a harvest follows a calendar's colored letter, that calendar earned it.
import extra/tui { Run }
import ./app { App }
import ./calendar { Calendar }
import ./chapter { Chapter }
import ./game { Game }
import ./layers { Lens }
import ./palette
import ./player { frame_after }
import ./priest { every_month }
import ./screens { panel_column }

const brackets = ascii_set("()[]")

// What a player takes from the screen: this calendar gave this many baskets a field.
data Credit { calendar: Calendar, harvest: Int }

fn earned(game: Game, year: Size, village: Size) -> Credit {
  farm = game.past[year].farms[village]
  Credit { calendar: farm.plan.calendar, harvest: farm.crop.harvested }
}

// Pairs each calendar's letter with the first figure after it, unless another letter comes first.
fn credits_in(row: [Run], first_column: Size) -> List<Credit> {
  var credits = List<Credit>(), nearest: Calendar? = none, column = 0
  for part in row {
    is_read = column >= first_column
    column += part.text.char_count()
    if not is_read { continue }

    if Calendar.all.first_where(calendar => palette.badge(calendar) == part) is some(shown) {
      nearest = shown
    } else if part.text.words().filter_map(word => word.trim_chars(brackets).to_int()).first()
        is some(harvest) {
      if nearest.take() is some(calendar) { credits.push(Credit { calendar, harvest }) }
    }
  }

  credits
}

fn credits_on(take app: App, first_column: Size = 0) -> List<Credit> {
  frame_after(edit app, "").runs().flat_map(row => credits_in(row, first_column))
}

// Reads every village's panel, and the panels, report and history that look back at last year.
fn expect_true_credits(game: Game) {
  last = Size.of(game.past.size - 1)
  var in_report = List<Credit>(), in_history = List<Credit>()
  for at, village in game.valley().villages {
    app = App { game, selected: village.site }
    year = last else {
      expect credits_on(app, panel_column).is_empty()
      continue
    }

    in_panel = ([at] + village.neighbors).map(other => earned(game, year, other))
    looking_back = App { ..app, lens: Lens { layer: :harvest, past_year: year } }
    expect credits_on(app, panel_column) == in_panel
    expect credits_on(looking_back, panel_column) == in_panel

    in_history += List.filled_by(game.past.size, past => earned(game, past, at))
    in_report.push(earned(game, year, at))
    if game.status() is :playing and game.current.farms[at].plan.reason is :copied(best) {
      in_report.push(earned(game, year, best.village))
    }
  }

  if last is some(year) {
    expect credits_on(App { game, page: :report(year) }) == in_report
    expect credits_on(App { game, page: :history(year, 0) }) == in_history
  }
}

test "each harvest is shown with the calendar that earned it, in every year of every valley" {
  for game in every_month(each(Chapter.all)) {
    if game.month == game.past.size % 2 { expect_true_credits(game) }
  }
}

// Some months of play, and then a pledge or the end of one.
data Turn { months: u8, village: u8, pledge: Calendar? }

test "no pledge changes which calendar a harvest is shown with" (
  chapter: Chapter,
  turns: [Turn; 6],
) {
  var game = Game.new(chapter)
  for turn in turns {
    for _ in 0..[0, 1, 11, 12][turn.months % 4] {
      if game.status() is :playing { game.play_month() }
    }

    _ = game.persuade(turn.village % game.current.farms.size, turn.pledge)
  }

  expect_true_credits(game)
}
