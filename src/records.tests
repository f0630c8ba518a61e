// The reports and the history: every number in every year of every valley, and their keys.
import ./chapter { Chapter }
import ./model { outcome }
import ./player { down, left, playing, press, right, screen_after, to_next_year }
import ./priest { every_month, finished }
import ./screens { row_of, squeezed }

test "a report has each village's harvest and losses under their own headings" {
  game = finished(each(Chapter.all))
  for year, record in game.past {
    var app = App { game, page: :report(year) }
    screen = press(edit app, "")
    expect row_of(screen, "Village").starts_with("Village Calendar Harvest Thirst Pests")
    for at, village in game.valley().villages {
      (calendar, crop) = (record.farms[at].plan.calendar, record.farms[at].crop)
      expect row_of(screen, village.name).words().list()[1..5].join(" ")
        == "{calendar.title} {crop.harvested} {-Int(crop.lost_to_thirst)} {-Int(crop.lost_to_pests)}"
    }
  }
}

fn tick(is_met: Bool) -> Str {
  if is_met { "✓" } else { "✗" }
}

test "a report says how the year measured up to the goal" {
  game = finished(each(Chapter.all))
  goal = game.chapter.goal()
  for year, record in game.past {
    var app = App { game, page: :report(year) }
    rows = press(edit app, "").lines().map(row => squeezed(row))
    expected = outcome(game, year)
    levy = if expected.levy > 0 { ", after a levy of {expected.levy}" } else { "" }
    poorest = record.farms.find_where(farm => farm.crop.harvested == expected.poorest)
      else panic("somebody is poorest")
    name = game.valley().villages[poorest].name

    expect rows[0]
      == "Year {year + 1} in the {game.chapter.title} valley ({words.troubles(game.troubles(year))})"
    expect rows[1]
      == "{tick(expected.kept >= goal.average)} The valley has {expected.kept} baskets a field{levy}. It needs {goal.average}."
    expect rows[2]
      == "{tick(expected.poorest >= goal.poorest)} The poorest village, {name}, has {expected.poorest}. It needs {goal.poorest}."
    expect rows[3].starts_with(
      if expected.is_festival { "The temples hold a festival!" } else { "No festival." }
    )
  }
}

test "the history has every harvest, and the losses of the one that's picked" {
  game = finished(each(Chapter.all))
  for year, record in game.past {
    for at, village in game.valley().villages {
      var app = App { game, page: :history(year, at) }
      screen = press(edit app, "")
      cells = game.past.map(
        past => "{past.farms[at].plan.calendar.title[..1]} {past.farms[at].crop.harvested}"
      )
      marked = cells[..year] + ["[{cells[year]}]"] + cells[year + 1..]
      expect row_of(screen, village.name) == "{village.name} {marked.join(" ")}"

      crop = record.farms[at].crop
      expect screen.contains(
        "Year {year + 1}: {words.troubles(game.troubles(year))}\n{village.name} harvested {crop.harvested} baskets a field. "
          + "Thirst took {crop.lost_to_thirst}, pests {crop.lost_to_pests}."
      )
    }
  }
}

test "the history has what the valley kept each year, and marks its festivals" {
  game = finished(each(Chapter.all))
  var app = App { game, page: :history(0, 0) }
  cells = List
    .filled_by(game.past.size, year => outcome(game, year))
    .map(year => if year.is_festival { "● {year.kept}" } else { "{year.kept}" })
  expect row_of(press(edit app, ""), "Valley") == "Valley {cells.join(" ")}"
}

test "the newest report and the heading count the festivals, years and persuasions that are left" {
  for game in every_month(each(Chapter.all)) {
    if game.month > 0 or not 0 < game.past.size < game.chapter.years { continue }
    held =
      List.filled_by(game.past.size, year => outcome(game, year)).count(year => year.is_festival)
    missing = game.chapter.goal().festivals - held
    persuaded = game.current.farms.count(farm => farm.plan.reason is :persuaded)
    var app = App { game }
    expect press(edit app, "").lines()[0]
      == "{game.chapter.title} valley  January, year {game.past.size + 1} of {game.chapter.years}"
        + "  Persuasions {"★".repeat(3 - persuaded)}{"☆".repeat(persuaded)}"
        + "  Festivals {"●".repeat(held)}{"○".repeat(missing)}"
    expect press(edit app, "r")
      .contains("You need {missing} more, and have {game.chapter.years - game.past.size} year")
  }
}

test "the history explains any harvest, and leads to its map" {
  var app = playing()
  _ = press(edit app, to_next_year.repeat(2))
  first = copy app.game.past[0].farms[1].crop
  screen = press(edit app, "h{left}{left}{down}")
  expect screen.contains("[L {first.harvested}]")
  expect screen.contains(
    "Kedisan harvested {first.harvested} baskets a field. {words.losses(first)}."
  )
  expect press(edit app, "m").contains("Kedisan in year 1")
  expect screen_after("h").contains("nothing to look back on")
}

test "the map, the history and the report open each other at the same year" {
  var app = playing()
  _ = press(edit app, "{to_next_year.repeat(2)}\t\t[[h")
  expect app.page == :history(0, 1)
  expect press(edit app, "r").contains("Year 1 in the Petanu")
  _ = press(edit app, "{right}h")
  expect app.page == :history(1, 0)
}

test "the arrows stop at the ends of the history and the reports" {
  var app = playing()
  history = press(edit app, "{to_next_year.repeat(2)}h{down.repeat(10)}{right}{right}")
  expect row_of(history, "Bedulu") == "Bedulu E 39 [R 93]"
  expect history.contains("Bedulu harvested 93 baskets a field. Thirst took 59, pests 48.")
  expect press(edit app, "r{right}").starts_with("Year 2 in the Petanu")
  expect press(edit app, "{left}{left}").starts_with("Year 1 in the Petanu")
}
