// The sentences that explain what happened.
import ./calendar { Calendar, month_names }
import ./crop { Crop }
import ./game { Game, pledges_a_year }
import ./pests
import ./troubles { Troubles, outbreak_month }

// Says why a village has its calendar in a year, which may be the current one.
pub fn why(game: Game, year: Size, village: Size) -> Text {
  plan = game.year(year).farms[village].plan
  match plan.reason {
    :tradition => "Plants {plan.calendar.title} by tradition."
    :persuaded => "You persuaded it to plant {plan.calendar.title}."
    :unbeaten => {
      own = game.past[year - 1].example(village)
      "Kept {plan.calendar.title}: no neighbor beat its {own.harvest} a field."
    }
    :copied(best) => {
      own = game.past[year - 1].example(village)
      name = game.valley().villages[best.village].name
      action = if own.calendar == plan.calendar {
        "Kept {plan.calendar.title}, like {name}"
      } else {
        "Copied {plan.calendar.title} from {name}"
      }

      "{action}, its best neighbor in year {year}: {best.harvest} a field to its own {own.harvest}."
    }
  }
}

// Says that a village has just pledged, and for which year.
pub fn promise(game: Game, village: Size, calendar: Calendar) -> Text {
  name = game.valley().villages[village].name
  "{name} will plant {calendar.title} in year {game.pledge_year() + 1}."
}

// Says why a village won't pledge, and names those whose pledges can be withdrawn, in river order.
pub fn refusal(game: Game) -> Text {
  var names = List<Text>()
  for at, village in game.valley().villages {
    if game.open_pledges()[at] is not none { names.push(village.name) }
  }

  last = names.pop() else panic("a village refuses only if others have pledged")
  "Only {pledges_a_year} villages a year. Press p and 0 on {names.join(", ")} or {last} to free it."
}

// Says what came of withdrawing a village's open pledge.
pub fn withdrawal(game: Game, village: Size, had_pledge: Bool) -> Text {
  name = game.valley().villages[village].name
  (year, next_year) = (game.pledge_year(), game.past.size + 1)
  outcome = if had_pledge {
    "{name}'s pledge for year {year + 1} is withdrawn."
  } else {
    "{name} had no pledge for year {year + 1}."
  }

  // There's still one for next year only if January was taken back, so that this year's were open.
  waiting = game.next_years_pledges()[village] else return outcome
  "{outcome} Its {waiting.title} pledge for year {next_year + 1} stands."
}

pub fn losses(crop: Crop) -> Text {
  "Thirst took {crop.lost_to_thirst}, pests {crop.lost_to_pests}"
}

pub fn pest_level(level: pests.Pests) -> Text { "{level * 100 / pests.plague}%" }

pub fn troubles(year: Troubles) -> Text {
  var parts = List<Text>()
  if year.drought_percent > 0 { parts.push("drought, {year.drought_percent}% less water") }
  if year.outbreak is some(name) {
    parts.push("{month_names[outbreak_month]} outbreak at {name}")
  }

  if year.quota > 0 { parts.push("quota of {year.quota} Nonstop") }
  if parts.is_empty() { "calm" } else { parts.join(", ") }
}

// Says how near the valley is to being won.
pub fn standing(game: Game) -> Text {
  match game.status() {
    :playing => {
      missing = game.chapter.goal().festivals - game.festivals()
      years_left = game.chapter.years - game.past.size
      "You need {missing} more, and have {years_left.with_noun("year", "years")} left."
    }
    :won if game.chapter.is_last() => "All three valleys are won!"
    :won => "The valley is won!"
    :lost => "Too few years are left, and the valley is lost."
  }
}

// Says the same of a game that's only foreseen, so that nobody takes the valley to be over.
pub fn foreseen_standing(ahead: Game) -> Text {
  match ahead.status() {
    :playing => standing(ahead)
    :won if ahead.chapter.is_last() => "All three valleys would be won!"
    :won => "The valley would be won!"
    :lost => "Too few years would be left, and the valley would be lost."
  }
}

// Says what starting a new game would do.
pub fn new_game(game: Game) -> Text {
  next = game.next_chapter()
  if next == game.chapter { return "start the {next.title} again" }
  if game.chapter.is_last() { "begin a new campaign" } else { "go on to the {next.title}" }
}
