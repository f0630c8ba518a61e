// The pages that teach the game: a valley's briefing, and the help.
import extra/term_ui as ui
import ./app { App }
import ./chapter { Chapter }
import ./crop { full_crop }
import ./game { pledges_a_year }
import ./keys
import ./map
import ./palette { faint, run, strong }
import ./troubles { fertilized_crop, levy_per_village }
import ./widgets { line }

fn story(chapter: Chapter) -> Text {
  match chapter {
    :petanu => "Every village on the Petanu plants when it pleases. Somewhere there is always "
      + "young rice, so the planthoppers never go hungry, and the upper weir has long favored the "
      + "west. Share out the water, and bring neighbors into step."
    :oos => "The Oos learned its lesson too well. Nearly everyone plants in the same month, so "
      + "the pests are gone, and so is the river before it reaches the lowest terraces. Droughts "
      + "are coming. Let whole streams take turns."
    :ayung => "The officials came to the Ayung with fertilizer and a slogan: plant without rest. "
      + "The first harvests were splendid, and everyone copied them. Now the pests are rising. "
      + "A few villages by the sea keep the old calendars. Protect them, and let their example climb."
  }
}

pub fn show_briefing(edit app: App) {
  // A picture fills whatever room the words leave.
  ui.column(padding: (1, 0), () => show_story_and_goal(app.game.chapter))
  ui.label("")
  ui.canvas((edit frame) => map.draw_landscape(edit frame))

  keys.show([("enter", "map"), ("?", "help"), ("q", "quit")])
  if keys.closes_page() { app.page = :map }
}

fn show_story_and_goal(chapter: Chapter) {
  goal = chapter.goal()
  line([
    run("Water for the Terraces", strong),
    run("  Valley {Int(chapter) + 1} of {Chapter.all.size}: the {chapter.title}"),
  ])
  ui.label("")
  ui.text(story(chapter))
  ui.label("")
  ui.text(
    "Hold {goal.festivals} festivals in {chapter.years} years. A year earns one if the valley keeps "
      + "{goal.average} baskets a field, and no village has under {goal.poorest}.",
    style: strong,
  )
  ui.label("")
  ui.text(
    "You speak for the water temples. You can turn the weirs in any month, and persuade "
      + "{pledges_a_year} villages a year. At New Year, each of the others copies its best neighbor, "
      + "if that one harvested more per field."
  )
}

pub fn show_help(edit app: App) {
  widgets.page(() => show_keys_and_rules())

  keys.show([("enter", "map"), ("q", "quit")])
  if keys.closes_page() { app.page = :map }
}

const all_keys: [(Str, Str); 11] = [
  ("←↑↓→ Tab", "Pick a village or a weir ▲"),
  ("< >  , .", "Send more of a weir's water west or east"),
  ("w", "Plan each weir's months. There, 0 returns one to the usual share"),
  ("f", "Forecast this year's report, if you change nothing more"),
  ("p", "Persuade a village. In January that's for this year, later for next"),
  ("Space  y", "Play one month, or the rest of the year"),
  ("u", "Take back a month of this year. Your plan and pledges stay"),
  ("m  [ ]", "Change the map, and look at earlier or later years"),
  ("h  r", "The history of every harvest, and last year's report"),
  ("g  n", "This valley's goal, and a new start or the next valley"),
  ("q", "Quit"),
]

fn show_keys_and_rules() {
  for (key, action) in all_keys { line([run(key.pad_end(10), strong), run(action)]) }
  ui.label("")
  show_rule(
    "Rice",
    "A crop takes four months, and gives up to {full_crop} baskets a field. Each field "
      + "needs 4 water to flood, then 2 a month until it's ripe.",
  )
  show_rule(
    "Water",
    "It all comes from the lake, which is low from May to October. A village takes what "
      + "it needs, and those below get what's left.",
  )
  show_rule(
    "Pests",
    "They double on growing rice, starve on fallow, and spread to neighbors. So they only "
      + "die out where neighbors rest together.",
  )
  show_rule(
    "Neighbors",
    "These are the next villages up and down the river, and any joined by a footpath "
      + "····. Picking a village underlines them.",
  )
  show_rule(
    "Quotas",
    "Officials levy {levy_per_village} baskets a field for each Nonstop village that's "
      + "missing. Their fertilizer lifts a Nonstop crop to {fertilized_crop}, which tempts "
      + "the neighbors.",
  )
}

fn show_rule(topic: Str, text: Str) {
  ui.row(() => {
    ui.label(topic, style: faint, width: :fixed(10))
    ui.text(text, width: :fill)
  })
}
