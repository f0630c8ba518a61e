// Whom a village copied and why, wherever that's shown, in every year of every valley.
import ./app { App }
import ./chapter { Chapter }
import ./game { Game }
import ./layers { Lens }
import ./model { best_neighbor }
import ./player { playing, press, to_next_year }
import ./priest { every_month, finished }
import ./screens { note, panel_words, row_of, squeezed }

// The reason as a sentence, as the end of a row in a report, and as a note on the map.
data Explanation { sentence: Text, in_report: Text, on_map: Text = "" }

// Works from the harvests, and not from the reason that the game recorded.
fn explain(game: Game, year: Size, village: Size) -> Explanation {
  plan = game.year(year).farms[village].plan
  title = plan.calendar.title
  if plan.reason is :persuaded {
    return Explanation {
      sentence: "You persuaded it to plant {title}.",
      in_report: "★ persuaded",
      on_map: "★",
    }
  }

  if year == 0 {
    return Explanation { sentence: "Plants {title} by tradition.", in_report: "" }
  }

  before = game.past[year - 1].farms
  own = before[village].crop.harvested
  best = best_neighbor(game, year - 1, village) else return Explanation {
    sentence: "Kept {title}: no neighbor beat its {own} a field.",
    in_report: "stays: no neighbor did better",
  }

  (name, theirs) = (game.valley().villages[best].name, before[best].crop.harvested)
  comparison = "{name}, its best neighbor in year {year}: {theirs} a field to its own {own}."
  if plan.calendar == before[village].plan.calendar {
    Explanation {
      sentence: "Kept {title}, like {comparison}",
      in_report: "stays, like {name} ({theirs})",
    }
  } else {
    Explanation {
      sentence: "Copied {title} from {comparison}",
      in_report: "copies {name} ({theirs})",
      on_map: "={name}",
    }
  }
}

test "the games that these tests look at have every kind of reason" {
  game = finished(each(Chapter.all))
  sentences = List
    .filled_by(
      game.past.size,
      year => List
        .filled_by(game.current.farms.size, at => explain(game, year, at).sentence)
        .join("\n"),
    )
    .join("\n")
  for kind in ["tradition", "persuaded", "no neighbor beat", ", like", "Copied"] {
    expect sentences.contains(kind)
  }
}

test "the map and the panel give this year's reason" {
  for game in every_month(each(Chapter.all)) {
    if game.month != game.past.size { continue }  // A different month in each year.
    for at, village in game.valley().villages {
      var app = App { game, selected: village.site, lens: Lens { layer: :calendars } }
      screen = press(edit app, "")
      expected = explain(game, game.past.size, at)
      expect panel_words(screen).contains(expected.sentence)
      expect note(screen, game, at) == expected.on_map
    }
  }
}

test "the history and a past year's map give that year's reason" {
  game = finished(each(Chapter.all))
  for year in 0..game.past.size {
    for at in 0..game.current.farms.size {
      var app = App { game, page: :history(year, at), lens: Lens { layer: :calendars } }
      expected = explain(game, year, at)
      expect squeezed(press(edit app, "")).contains(expected.sentence)

      map = press(edit app, "m")
      expect panel_words(map).contains(expected.sentence)
      expect note(map, game, at) == expected.on_map
    }
  }
}

test "a report says what each village plants next, and why" {
  game = finished(each(Chapter.all))
  for year in 1..game.past.size {
    var app = App { game, page: :report(year - 1) }
    screen = press(edit app, "")
    expect row_of(screen, "Village").ends_with("In year {year + 1}")
    for at, village in game.valley().villages {
      letter = game.past[year].farms[at].plan.calendar.title[..1]
      expect row_of(screen, village.name).ends_with(" {letter} {explain(game, year, at).in_report}")
    }
  }
}

test "every village says whom it copied, with the harvests that it compared" {
  var app = playing(each(Chapter.all))
  _ = press(edit app, to_next_year)
  villages = copy app.game.valley().villages
  harvests = app.game.past[0].farms.map(farm => farm.crop.harvested)
  for at, village in villages {
    app.selected = village.site
    shown = panel_words(press(edit app, ""))
    best = village.neighbors.map(other => harvests[other]).max() else 0
    if best > harvests[at] {
      expect village.neighbors.any(
        other => harvests[other] == best
          and shown.contains(
            "{villages[other].name}, its best neighbor in year 1: {best} a field to its own {harvests[at]}."
          )
      )
    } else {
      expect shown.contains("no neighbor beat its {harvests[at]} a field.")
    }
  }
}
