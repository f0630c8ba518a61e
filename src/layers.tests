// What each map writes on each village, against the game's records and the model's water.
import extra/tui
import ./app { App }
import ./chapter { Chapter }
import ./model { water_needed, water_taken }
import ./palette { Colors, TerminalColors }
import ./player { press }
import ./priest { finished, some_months }
import ./screens { as_shown, note, terrace }

fn map_of(game: Game, layer: Layer, past_year: Size? = none) -> Text {
  var app = App { game, lens: Lens { layer, past_year } }
  press(edit app, "")
}

test "this month's maps have each village's real calendar, water, pests and harvest" {
  for game in some_months(each(Chapter.all)) {
    (fields, water) = (map_of(game, :fields), map_of(game, :water))
    (infested, harvest) = (map_of(game, :pests), map_of(game, :harvest))
    for at, farm in game.current.farms {
      (taken, needed) = (water_taken(game, game.month, at), water_needed(game, game.month, at))
      expect fields.contains("{game.valley().villages[at].name} {farm.plan.calendar.title[..1]}")
      expect terrace(fields, game, at)
        .starts_with(palette.stage_paint(farm.plan.calendar.stage(game.month)).mark)
      expect terrace(fields, game, at).contains("dry") == (taken < needed)
      expect terrace(fields, game, at).contains("**") == (farm.pests >= 200)
      expect note(water, game, at)
        == if needed == 0 { "" } else if taken == needed { "{taken}" } else { "{taken}/{needed}" }
      expect note(infested, game, at) == "{farm.pests / 10}%"
      expect note(harvest, game, at) == "{farm.crop.harvested}"
    }
  }
}

test "a past year's maps have that year's calendars, losses and harvests" {
  game = finished(each(Chapter.all))
  for year, record in game.past {
    (water, infested, harvest) =
      (map_of(game, :water, year), map_of(game, :pests, year), map_of(game, :harvest, year))
    for at, farm in record.farms {
      expect water.contains("{game.valley().villages[at].name} {farm.plan.calendar.title[..1]}")
      expect note(water, game, at) == "{-Int(farm.crop.lost_to_thirst)}"
      expect note(infested, game, at) == "{-Int(farm.crop.lost_to_pests)}"
      expect note(harvest, game, at) == "{farm.crop.harvested}"
    }
  }
}

test "with 16 colors, a terrace and its note can be seen at every shade of the maps' scales" {
  for step in 0..=100 {
    for shaded in [
      noted(bare, healthy.toward(alarm, step), "1"),
      noted(bare, palette.gold.toward(alarm, step), "1"),
      noted(bare, palette.harvest_color(50 + step), "1"),
      noted(bare, palette.harvest_color(150 + step), "1"),
    ] {
      var frame = tui.Frame.new((2, 1))
      style = with Colors = TerminalColors { reported: :ansi16 } { shaded.paint.style() }
      frame.put_row(0, 0, [run(shaded.paint.mark, style), shaded.note])
      expect as_shown(frame, :ansi16)[0].count(cell => cell.is_visible()) == 2
    }
  }
}
