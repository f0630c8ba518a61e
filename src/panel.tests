// Every number in the panel, against the game's records and the model's water.
import ./app { App }
import ./calendar { Calendar }
import ./chapter { Chapter }
import ./layers { Lens }
import ./model { stages, tenths_west, water_at, water_needed, water_taken }
import ./player { pick, playing, press, to_next_year }
import ./priest { every_month, finished, some_months }
import ./screens { column_of, cut_columns, panel_rows, panel_words, squeezed }

fn marks(calendar: Calendar) -> Text {
  stages(calendar).replace("f", "≈").replace("g", ",").replace("h", "\"").replace("r", "¥")
}

// A village's name and its calendar in one year. A past year's row ends with its harvest, and the
// current year's with last year's calendar and harvest.
fn expected_row(game: Game, year: Size, village: Size) -> Text {
  calendar = game.year(year).farms[village].plan.calendar
  ending = if year < game.past.size {
    " {game.past[year].farms[village].crop.harvested}"
  } else if year > 0 {
    before = game.past[year - 1].farms[village]
    " {before.plan.calendar.title[..1]} {before.crop.harvested}"
  } else {
    ""
  }

  "{game.valley().villages[village].name} {calendar.title[..1]} {marks(calendar)}{ending}"
}

fn neighbor_rows(game: Game, year: Size, village: Size) -> Text {
  neighbors = game.valley().villages[village].neighbors
  "Neighbors " + neighbors.map(other => expected_row(game, year, other)).join(" ")
}

fn is_short(game: Game, month: Size, village: Size) -> Bool {
  water_taken(game, month, village) < water_needed(game, month, village)
}

test "a village's panel has its real water, pests, rice, shortages and neighbors" {
  var warnings = 0
  for game in some_months(each(Chapter.all)) {
    year = game.past.size
    for at, village in game.valley().villages {
      var app = App { game, selected: village.site }
      screen = press(edit app, "")
      rows = panel_rows(screen)
      farm = game.current.farms[at]
      (taken, needed) = (water_taken(game, game.month, at), water_needed(game, game.month, at))
      water = if needed == 0 { "Needs no water" } else { "Water {taken} of {needed}" }
      expect rows[..4] == [
        "{village.name}  {village.fields} fields, {farm.plan.calendar.stage(game.month).name}",
        "{water}  Pests {farm.pests / 10}%",
        "Harvest {farm.crop.harvested}, standing {farm.crop.standing}",
        "Thirst took {farm.crop.lost_to_thirst}, pests {farm.crop.lost_to_pests}",
      ]

      shortages = List.filled_by(12, month => if month < game.month {
        " "
      } else if is_short(game, month, at) {
        "!"
      } else {
        "·"
      })

      expect rows.has("shortages {shortages.join("")}")
      warnings += shortages.count(mark => mark == "!")

      heading = if year == 0 {
        "This year JFMAMJJASOND"
      } else {
        "This year Last JFMAMJJASOND year"
      }

      expect panel_words(screen).contains("{heading} {expected_row(game, year, at)} shortages")
      expect panel_words(screen).ends_with(neighbor_rows(game, year, at))
    }
  }

  expect warnings > 0
}

test "a past year's panel has that year's harvests, losses and calendars" {
  game = finished(each(Chapter.all))
  for year, record in game.past {
    for at, village in game.valley().villages {
      var app = App {
        game,
        selected: village.site,
        lens: Lens { layer: :harvest, past_year: year },
      }

      screen = press(edit app, "")
      crop = record.farms[at].crop
      expect panel_rows(screen)[..3] == [
        "{village.name} in year {year + 1}",
        "Harvested {crop.harvested} a field",
        "Thirst took {crop.lost_to_thirst}, pests {crop.lost_to_pests}",
      ]
      heading = if year == 9 { "yr 10" } else { "year {year + 1}" }
      expect panel_words(screen)
        .ends_with("{heading} {expected_row(game, year, at)} {neighbor_rows(game, year, at)}")
    }
  }
}

fn branch_figures(game: Game, month: Size, first_site: Size) -> Text {
  below = game.valley().villages_from(first_site)
  mark = if below.any(village => is_short(game, month, village)) { "!" } else { "" }
  needed = below.sum(village => water_needed(game, month, village))
  "{mark}{water_at(game, month, first_site)}/{needed}"
}

test "a weir's panel has its setting, and what it will send each way in every month to come" {
  for game in some_months(each(Chapter.all)) {
    for at, weir in game.valley().weirs {
      var app = App { game, selected: weir.site }
      screen = press(edit app, "")
      rows = panel_rows(screen).map(row => squeezed(row))
      west = tenths_west(game, game.month, at)
      (site, east) = (game.valley().sites[weir.site], 10 - west)
      expect rows[0] == "{site.name} weir" and screen.contains("{west}▲{east}")
      expect rows[1] == "< {10 * west}% {"█".repeat(west)}{"░".repeat(east)} {10 * east}% >"
      expect rows[2]
        == if game.own_shares[at][game.month] is none {
          "The usual share"
        } else {
          "{month_names[game.month][..3]}'s own share (usual {10 * game.shares[at]}%)"
        }

      for month in game.month..12 {
        figures = [site.west, site.east].map(first => branch_figures(game, month, first)).join(" ")
        expect rows[5 + month - game.month] == "{month_names[month][..3]} {figures}"
      }
    }
  }
}

test "the months stand over the calendars in the Ayung's tenth year" {
  var app = App.new(finished(:ayung))
  expect panel_rows(press(edit app, "\t")).any(row => row.starts_with("          JFMAMJJASOND"))
}

// Returns what's under the letters of the months, in each row that has a calendar.
fn under_months(screen: Str) -> List<Text> {
  rows = panel_rows(screen)
  ruler = rows.first_where(row => row.contains("JFMAMJJASOND")) else panic("there are no months")
  january = column_of(ruler, "JFMAMJJASOND")
  rows.filter(row => row.contains("≈")).map(row => cut_columns(row, january, january + 12))
}

test "each month's letter stands over what was grown in that month, in this year and past ones" {
  (chapter, is_past) = (each(Chapter.all), each(false, true))
  games = every_month(chapter)
  for year in 0..chapter.years {
    game = games[12 * if is_past { year + 1 } else { year }]
    lens = Lens { layer: :harvest, past_year: if is_past { year } else { none } }
    for at, village in game.valley().villages {
      var app = App { game, selected: village.site, lens }
      calendars =
        ([at] + village.neighbors).map(other => game.year(year).farms[other].plan.calendar)
      expect under_months(press(edit app, "")) == calendars.map(calendar => marks(calendar))
    }
  }
}

// Picks a village, and returns the words of its panel's rows that have a calendar.
fn calendar_rows(edit app: App, name: Str) -> List<Text> {
  pick(edit app, name)
  panel_rows(press(edit app, "")).filter(row => row.contains("≈")).map(row => squeezed(row))
}

test "Manuaba's 130 stands beside Middle, which earned it, though it has taken up Late" {
  var app = playing()
  _ = press(edit app, to_next_year)
  expect calendar_rows(edit app, "Mas") == [
    "Mas M {marks(:middle)} R 95",
    "Manuaba L {marks(:late)} M 130",
    "Bedulu R {marks(:rains)} E 39",
  ]
}

test "the headings stand over this year's part and last year's, with the whole reason above" {
  var app = playing(picked: "Manuaba")
  expect panel_rows(press(edit app, to_next_year))[5..18] == [
    "Copied Late from Pujung, its",
    "best neighbor in year 1: 137",
    "a field to its own 130.",
    "",
    "        This year        Last",
    "          JFMAMJJASOND   year",
    "Manuaba L {marks(:late)}  M 130",
    "shortages ········!···",
    "Neighbors",
    "Kedisan M {marks(:middle)}  L 119",
    "Pujung  M {marks(:middle)}  L 137",
    "Pejeng  M {marks(:middle)}  R 119",
    "Mas     M {marks(:middle)}  R  95",
  ]
}

test "a pledge changes this year's part of a row, and never last year's" {
  var app = playing(picked: "Manuaba")
  _ = press(edit app, to_next_year + each("p1", "p1   "))
  expect calendar_rows(edit app, "Mas")[1] == "Manuaba E {marks(:early)} M 130"
}

test "last year's part moves on at New Year, and a past year's rows have just their own" {
  var app = playing()
  _ = press(edit app, to_next_year.repeat(2))
  expect calendar_rows(edit app, "Mas") == [
    "Mas L {marks(:late)} M 50",
    "Manuaba M {marks(:middle)} L 109",
    "Bedulu M {marks(:middle)} R 93",
  ]

  _ = press(edit app, "[[")
  expect calendar_rows(edit app, "Mas")
    == ["Mas R {marks(:rains)} 95", "Manuaba M {marks(:middle)} 130", "Bedulu E {marks(:early)} 39"]
}

test "the first year has nothing for last year" {
  var app = playing()
  expect calendar_rows(edit app, "Mas")
    == ["Mas R {marks(:rains)}", "Manuaba M {marks(:middle)}", "Bedulu E {marks(:early)}"]
}
