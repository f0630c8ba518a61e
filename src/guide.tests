// The briefing and the help.
import ./game { Game }
import ./player { playing, press }
import ./screens { squeezed }

test "a new game opens with its briefing, and the help fits on the screen" {
  var app = App.new(Game.new(each(Chapter.all)))
  briefing = press(edit app, "")
  expect briefing.contains("Hold {app.game.chapter.goal().festivals} festivals")
  goal = app.game.chapter.goal()
  expect squeezed(briefing).contains(
    "in {app.game.chapter.years} years. A year earns one if the valley keeps {goal.average} "
      + "baskets a field, and no village has under {goal.poorest}."
  )
  help = press(edit app, "?")
  expect help.contains("the neighbors.") and not (briefing + help).contains("…")
  expect press(edit app, "\r").contains("? help  q quit")
}

test "the help gives u" {
  var app = playing(picked: "Bedulu")
  expect squeezed(press(edit app, "?")).contains("u Take back a month")
}
