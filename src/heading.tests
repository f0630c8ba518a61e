// The two rows over the map: the persuasions that are left, and the troubles of each year.
import ./app { App }
import ./chapter { Chapter }
import ./player { playing, press, screen_after, to_next_year }
import ./priest { every_month }

test "the heading offers no persuasions once the last year has begun" {
  var app = App { game: every_month(:petanu)[5 * 12 + 1] }
  screen = press(edit app, "\tp")
  expect screen.contains("There's no year left to plan.") and screen.contains("Persuasions ☆☆☆")
}

// Asks every village that hasn't pledged, and counts those that agree.
fn villages_won_over(take game: Game) -> Int {
  var app = App { game }, won_over = 0
  for at in 0..app.game.current.farms.size {
    if app.game.open_pledges()[at] is not none { continue }
    app.selected = app.game.valley().villages[at].site
    app.begin_persuading()
    if app.page is :persuasion(village) { app.persuade(village, :late) }
    won_over += Int(app.game.open_pledges()[at] is not none)
  }

  won_over
}

test "the heading has a star for each village that can still be persuaded, in every month" {
  chapter = each(Chapter.all)
  var won = Game.new(chapter), lost = Game.new(chapter)
  priest.play_to_end(edit won)
  while lost.status() is :playing { lost.play_month() }
  for game in every_month(chapter) + [won, lost] {
    var app = App.new(game)
    app.page = :map
    expect press(edit app, "").lines()[0].count("★") == villages_won_over(game)
  }
}

test "troubles are announced a year ahead" {
  expect screen_after(to_next_year).contains("Now: calm  Next year: March outbreak at Pejeng")
  var app = playing(:ayung)
  expect press(edit app, "").contains("Now: quota of 3 Nonstop (has 11)")
}

test "a past year's map has that year's troubles" {
  var app = App.new(priest.finished(:oos))
  expect press(edit app, "[").lines()[1] == "Then: drought, 25% less water"
  expect press(edit app, "[").lines()[1]
    == "Then: quota of 1 Nonstop (has {app.game.past[5].planting(:nonstop)})"
  expect press(edit app, "[[").lines()[1] == "Then: March outbreak at Batuan"

  app = playing(:ayung)
  expect press(edit app, to_next_year).contains("Now: quota of 3 Nonstop (has 15)")
  expect press(edit app, "[").lines()[1] == "Then: quota of 3 Nonstop (has 11)"
}

test "both years' troubles are shown in full, even the longest" {
  var app = App.new(every_month(:ayung)[7 * 12])
  (columns, title) = each((80, "Next"), (84, "Next"), (85, "Next year"))
  expect press(edit app, "", (columns, 24)).lines()[1]
    == "Now: drought, 25% less water  {title}: March outbreak at Petang, quota of 1 Nonstop"
}
