import ./app { App }
import ./calendar { month_names }
import ./chapter { Chapter }
import ./priest { every_month }
import ./screens { press }

test "a digit pledges the calendar beside it, for the year that the dialog names" {
  (choice, months) = (each(0..5), each(0, 1, 11, 12))
  calendar = Calendar.all[choice]
  year = if months == 0 { 1 } else { 2 }
  var app = App { game: Game.new(:petanu) }
  for _ in 0..months { app.game.play_month() }

  dialog = press(edit app, "\t\tp")
  expect dialog.contains("Persuade Kedisan")
  expect dialog.contains("For year {year}. You have 3 of 3 persuasions left.")
  expect dialog.contains("{choice + 1}  {calendar.title[..1]} {calendar.title}")
  expect press(edit app, "{choice + 1}")
    .contains("Kedisan will plant {calendar.title} in year {year}.")
  expect press(edit app, "p").contains("You have 2 of 3")

  while app.game.past.size < year { app.game.play_month() }
  expect app.game.past[year - 1].farms[1].plan.calendar == calendar
}

test "no pledge is taken for a year after the valley's last" {
  chapter = each(Chapter.all)
  games = every_month(chapter)
  last_january = 12 * (chapter.years - 1)
  var app = App { game: games[last_january] }
  expect press(edit app, "\tp").contains("For year {chapter.years}.")
  app = App { game: games[last_january + 1] }
  expect press(edit app, "\tp").contains("There's no year left to plan.")
}

test "the advice names just the months in which a calendar's rests begin and end" {
  (calendar, month) = (each(Calendar.all), each(0..12))
  rests = [11, 0, 1].map(offset => calendar.stage((month + offset) % 12) is :fallow)
  name = month_names[month][..3]
  expect advice(calendar).contains("{name}-") == (rests[1] and not rests[0])
  expect advice(calendar).contains("-{name}") == (rests[1] and not rests[2])
}

test "the heading offers no persuasions once the last year has begun" {
  var app = App { game: every_month(:petanu)[5 * 12 + 1] }
  screen = press(edit app, "\tp")
  expect screen.contains("There's no year left to plan.") and screen.contains("Persuasions ☆☆☆")
}

// Asks every village that hasn't pledged, and counts those that agree.
fn villages_won_over(take game: Game) -> Int {
  var app = App { game }, won_over = 0
  for at in 0..app.game.pledges.size {
    if app.game.pledges[at] is not none { continue }
    app.selected = app.game.valley().villages[at].site
    app.begin_persuading()
    if app.page is :persuasion(village) { app.persuade(village, :late) }
    won_over += Int(app.game.pledges[at] is not none)
  }

  won_over
}

test "the heading has a star for each village that can still be persuaded, in every month" {
  chapter = each(Chapter.all)
  var won = Game.new(chapter), lost = Game.new(chapter)
  priest.play_to_end(edit won)
  while lost.status() is :playing { lost.play_month() }
  for game in every_month(chapter) + [won, lost] {
    var app = App.new(game)
    app.page = :map
    expect press(edit app, "").lines()[0].count("★") == villages_won_over(game)
  }
}
