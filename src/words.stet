// The sentences that explain what happened.
import ./crop { Crop }
import ./game { Game }
import ./pests

// Says why a village has its calendar in a year, which may be the current one.
pub fn why(game: Game, year: Size, village: Size) -> Text {
  plan = game.year(year).farms[village].plan
  match plan.reason {
    :tradition => "Plants {plan.calendar.title} by tradition."
    :persuaded => "You persuaded it to plant {plan.calendar.title}."
    :unbeaten => {
      own = game.past[year - 1].example(village)
      "Kept {plan.calendar.title}: no neighbor beat its {own.harvest} a field."
    }
    :copied(best) => {
      own = game.past[year - 1].example(village)
      name = game.valley().villages[best.village].name
      action = if own.calendar == plan.calendar {
        "Kept {plan.calendar.title}, like {name}"
      } else {
        "Copied {plan.calendar.title} from {name}"
      }

      "{action}, its best neighbor in year {year}: {best.harvest} a field to its own {own.harvest}."
    }
  }
}

pub fn losses(crop: Crop) -> Text {
  "Thirst took {crop.lost_to_thirst}, pests {crop.lost_to_pests}"
}

pub fn pest_level(level: pests.Pests) -> Text { "{level * 100 / pests.plague}%" }
