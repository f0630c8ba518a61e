// The pledge's dialog: its choices, the numbers beside them, and the notice that follows. The rules
// of pledges, with no screen, are in game.tests.
import ./calendar { month_names }
import ./chapter { Chapter }
import ./model
import ./player { escape, pick, playing, press, screen_after, to_next_year }
import ./priest { every_month, some_months }
import ./screens { column_of, cut_columns, expect_outcome, row_of, squeezed }

test "p offers the calendars, and a digit takes the village's pledge" {
  expect screen_after("\tp").contains("Persuade Sebatu")
  screen = screen_after("\tp3")
  expect screen.contains("Sebatu L") and screen.contains("★L") and screen.contains("★★☆")
  expect screen.contains("Sebatu will plant Late in year 1.")
  expect screen_after("\tp3p0").contains("Sebatu E") and screen_after("\tp3p0").contains("★★★")
  expect screen_after("\tp{escape}") == screen_after("\t")
}

test "a pledge after January is for the next year" {
  screen = screen_after(" \tp3")
  expect screen.contains("Sebatu E") and screen.contains("Pledged Late next year")
}

test "a fourth village refuses, and the notice goes at the next key" {
  four = "\tp5\tp5\tp5\t\tp5"
  expect screen_after(four).contains("Only 3 villages") and screen_after(four).contains("Manuaba M")
  expect not screen_after("{four}\t").contains("Only 3 villages")
}

test "a digit pledges the calendar beside it, for the year that the dialog names" {
  (choice, months) = (each(0..5), each(0, 1, 11, 12))
  calendar = Calendar.all[choice]
  year = if months == 0 { 1 } else { 2 }
  var app = playing()
  for _ in 0..months { app.game.play_month() }

  dialog = press(edit app, "\t\tp")
  expect dialog.contains("Persuade Kedisan")
  expect dialog.contains("For year {year}. You have 3 of 3 persuasions left.")
  expect dialog.contains("{choice + 1}  {calendar.title[..1]} {calendar.title}")
  expect press(edit app, "{choice + 1}")
    .contains("Kedisan will plant {calendar.title} in year {year}.")
  expect press(edit app, "p").contains("You have 2 of 3")

  while app.game.past.size < year { app.game.play_month() }
  expect app.game.past[year - 1].farms[1].plan.calendar == calendar
}

test "no pledge is taken for a year after the valley's last" {
  chapter = each(Chapter.all)
  games = every_month(chapter)
  last_january = 12 * (chapter.years - 1)
  var app = App { game: games[last_january] }
  expect press(edit app, "\tp").contains("For year {chapter.years}.")
  app = App { game: games[last_january + 1] }
  expect press(edit app, "\tp").contains("There's no year left to plan.")
}

test "the advice names just the months in which a calendar's rests begin and end" {
  (calendar, month) = (each(Calendar.all), each(0..12))
  rests = [11, 0, 1].map(offset => calendar.stage((month + offset) % 12) is :fallow)
  name = month_names[month][..3]
  expect advice(calendar).contains("{name}-") == (rests[1] and not rests[0])
  expect advice(calendar).contains("-{name}") == (rests[1] and not rests[2])
}

// Returns what the dialog has beside each of its six choices.
fn prospects(screen: Str) -> List<Text> {
  rows = screen.lines()
  last = rows.find_where(row => row.contains("0  Leave it")) else panic("there's no dialog")
  start = column_of(rows[last], "0  Leave it") + choice_width
  rows[last - 5..last + 1].map(row => squeezed(cut_columns(row, start, 79)))
}

test "Bedulu's choices have this year's harvests in January, and next year's after that" {
  var app = playing(picked: "Bedulu")
  expect prospects(press(edit app, "p"))
    == ["39 122", "68 129", "55 127", "22 119", "45 122", "39 122"]
  expect app.game == Game.new(:petanu)

  dialog = press(edit app, "p p")
  expect dialog.contains("For year 2.") and dialog.contains("best neighbor (R)")
  expect prospects(dialog) == ["70 113", "20 108", "65 114", "93 110", "100 111", "93 110"]

  foreseen = press(edit app, "3f")
  expect_outcome(foreseen, 122, "Bedulu", 39)
  expect row_of(foreseen, "Bedulu").ends_with("L ★ persuaded")

  report = press(edit app, "\r{to_next_year.repeat(2)}r")
  expect row_of(report, "Bedulu").starts_with("Bedulu Late 65 ")
    and report.contains("The valley has 114 ")
}

test "if the valley would end first, the dialog says so, and still takes the pledge" {
  var app = playing()
  dialog = press(edit app, "{to_next_year.repeat(2)} \tp")
  expect dialog.contains("Persuade Sebatu") and dialog.contains("The valley would end first")
  expect prospects(dialog).all(text => text.is_empty())
  expect press(edit app, "3").contains("Sebatu will plant Late in year 4.")
}

test "a village that would refuse has numbers only for leaving it alone" {
  var app = playing()
  expect prospects(press(edit app, "\tp1\tp3\tp3p")).all(text => text != "would refuse")
  manuaba = press(edit app, "p\t\tp")
  expect prospects(manuaba) == List<Text>.filled(5, "would refuse") + [what_came_of(app, 3, "0")]
}

// Makes a choice in the open dialog, plays on, and returns what should have stood beside it.
fn what_came_of(take app: App, village: Size, key: Str) -> Text {
  year = app.game.past.size + Int(app.game.month > 0)
  was_refused = press(edit app, key).contains("Only 3 villages")
  while app.game.past.size <= year {
    if app.game.status() is not :playing { return "" }
    app.next_month()
  }

  if was_refused { return "would refuse" }

  ended = model.outcome(app.game, year)
  festival = if ended.is_festival { " ● festival" } else { "" }
  "{app.game.past[year].farms[village].crop.harvested} {ended.kept}{festival}"
}

test "what's beside each choice fits and comes true, in every year of every valley" {
  var festivals = 0
  for turn, game in some_months(each(Chapter.all)) {
    if not game.has_year_to_plan() { continue }
    village = turn % game.current.farms.size
    var app = App { game, selected: game.valley().villages[village].site }
    dialog = press(edit app, "p")
    expect app.game == game and not dialog.contains("…")
    expect prospects(dialog)
      == ["1", "2", "3", "4", "5", "0"].map(key => what_came_of(app, village, key))
    festivals += prospects(dialog).count(text => text.ends_with("festival"))
  }

  expect festivals > 0
}

test "nothing of the panel shows beside the dialog's choices, at any width" {
  var app = App { game: every_month(:petanu)[13] }
  screen = press(edit app, "\t\tp", (each(80, 88, 100, 200), 24))
  choices = screen.lines().filter(row => row.contains(" rest") or row.contains("Leave it"))
  expect choices.size == 6 and choices.all(row => row.ends_with("│"))
}

// Picks a village, makes a choice in its dialog, and returns the notice as 80 columns show it.
fn ask(edit app: App, name: Str, key: Str) -> Text {
  pick(edit app, name)
  press(edit app, "p{key}").lines()[22]
}

test "a refusal names the villages that can be freed, and not one that was persuaded for this year" {
  var app = playing()
  _ = ask(edit app, "Sebatu", "2 ")
  for name in ["Manuaba", "Kedisan", "Pujung"] { _ = ask(edit app, name, "2") }
  expect press(edit app, "mmm").contains("★ persuaded")
  expect ask(edit app, "Pejeng", "2")
    == "Only 3 villages a year. Press p and 0 on Kedisan, Pujung or Manuaba to free it."

  before = copy app.game
  expect ask(edit app, "Sebatu", "0") == "Sebatu had no pledge for year 2." and app.game == before
  expect ask(edit app, "Kedisan", "0") == "Kedisan's pledge for year 2 is withdrawn."
  expect ask(edit app, "Pejeng", "2") == "Pejeng will plant Middle in year 2."
}

test "once January is taken back, 0 says that a pledge for next year stands" {
  var app = playing()
  _ = press(edit app, " ")
  _ = ask(edit app, "Pujung", "1u")
  expect ask(edit app, "Pujung", "0")
    == "Pujung had no pledge for year 1. Its Early pledge for year 2 stands."
  _ = ask(edit app, "Pujung", "2")
  expect ask(edit app, "Pujung", "0")
    == "Pujung's pledge for year 1 is withdrawn. Its Early pledge for year 2 stands."
  _ = press(edit app, " ")
  expect ask(edit app, "Pujung", "0") == "Pujung's pledge for year 2 is withdrawn."
}

test "once January is taken back, a refusal names this year's pledges, and not next year's" {
  var app = playing()
  for name in ["Sebatu", "Kedisan", "Pujung"] { _ = ask(edit app, name, "2") }
  _ = press(edit app, " ")
  _ = ask(edit app, "Mas", "1u")
  expect ask(edit app, "Pejeng", "2")
    == "Only 3 villages a year. Press p and 0 on Sebatu, Kedisan or Pujung to free it."
}

// There are just five villages to ask, so that one is often asked twice.
type Asked = Int where 0 <= it < 5

type Move = play_month | take_back | pledge(Asked, Calendar) | pledge_all | withdraw(Asked)

// The player's own record of what each village has pledged, by year and village.
type Ledger = Map<(Int, Size), Calendar>

// Makes a choice in a village's dialog, and expects the notice to agree with the ledger.
fn expect_true_notice(edit app: App, edit ledger: Ledger, village: Size, choice: Calendar?) {
  names = app.game.valley().villages.map(each_one => each_one.name)
  year = app.game.past.size + if app.game.month == 0 { 1 } else { 2 }
  notice = ask(edit app, names[village], "{choice.map(calendar => Int(calendar) + 1) else 0}")

  calendar = choice else {
    had_pledge = ledger.swap_remove((year, village)) is not none
    expect notice.starts_with(names[village])
    expect notice.contains("pledge for year {year} is withdrawn.") == had_pledge
    expect notice.contains("had no pledge for year {year}.") == not had_pledge
    if ledger.get((year + 1, village)) is some(waiting) {
      expect notice.ends_with("Its {waiting.title} pledge for year {year + 1} stands.")
    } else {
      expect not notice.contains("stands")
    }

    return
  }

  others =
    List.filled_by(names.size, at => at).filter(at => at != village and ledger.has((year, at)))
  if others.size < 3 {
    ledger[(year, village)] = calendar
    expect notice == "{names[village]} will plant {calendar.title} in year {year}."
    return
  }

  named = notice.words().map(word => word.trim_chars(",")).filter(word => names.has(word))
  expect named == others.map(at => names[at][..])
  expect notice.contains("Press p and 0") and notice.ends_with("to free it.")

  // The advice works, for each village that it names.
  for name in named {
    var freed = copy app
    _ = ask(edit freed, name, "0")
    expect ask(edit freed, names[village], "1").contains("will plant")
  }
}

test "every notice about a pledge is true, and its advice works" (
  chapter: Chapter,
  starts_in_december: Bool,
  moves: [Move; 16],
) {
  var app = playing(chapter), ledger = Ledger()
  if starts_in_december { _ = press(edit app, " ".repeat(11)) }
  for move in moves {
    match move {
      :play_month => _ = press(edit app, " \r")
      :take_back => _ = press(edit app, "u")
      :pledge(village, calendar) => expect_true_notice(edit app, edit ledger, village, calendar)
      :pledge_all => for village in reverse 0..5 {
        expect_true_notice(edit app, edit ledger, village, :late)
      }
      :withdraw(village) => expect_true_notice(edit app, edit ledger, village, none)
    }
  }
}

test "the notices are whole on 80 columns, with any names and in the valley's last years" {
  chapter = each(Chapter.all)
  var january = every_month(chapter)[12 * (chapter.years - 2)]
  for village in 0..january.current.farms.size { _ = january.persuade(village, none) }

  for village in 0..january.current.farms.size {
    var app = App { game: january }, ledger = Ledger()
    expect_true_notice(edit app, edit ledger, village, :nonstop)
    _ = press(edit app, " ")
    expect_true_notice(edit app, edit ledger, village, :nonstop)
    _ = press(edit app, "u")
    for _ in 0..2 { expect_true_notice(edit app, edit ledger, village, none) }
  }

  villages = chapter.valley().villages
  longest_first =
    List.filled_by(villages.size, at => at).sorted_by(at => -Int(villages[at].name.size))
  var app = App { game: january }, ledger = Ledger()
  for village in longest_first { expect_true_notice(edit app, edit ledger, village, :nonstop) }
}
