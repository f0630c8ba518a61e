// How a village that's left to itself chooses next year's calendar.
import ./calendar { Calendar }
import ./crop { Baskets }

// How a village did over a year. The harvest is for one field, so size gives no advantage.
pub data Example { village: Size, calendar: Calendar, harvest: Baskets }

// Why a village has its calendar.
pub type Reason =
  | tradition  // It's the first year.
  | persuaded
  | unbeaten         // No neighbor did better.
  | copied(Example)  // This neighbor did best. It may have had the same calendar already.

pub data Plan { calendar: Calendar, reason: Reason }

// The rule, in the spec's words.
pub fn follows_best_neighbor(plan: Plan, own: Example, neighbors: [Example]) -> Bool {
  match plan.reason {
    :copied(best) => neighbors.has(best)
      and plan.calendar == best.calendar
      and best.harvest > own.harvest
      and neighbors.all(other => other.harvest <= best.harvest)
    :unbeaten =>
      plan.calendar == own.calendar and neighbors.all(other => other.harvest <= own.harvest)
    :tradition | :persuaded => false
  }
}

pub fn choose(own: Example, neighbors: [Example]) -> Plan {
  claim follows_best_neighbor(result, own, neighbors)

  // A village never gives up its calendar for one that did no better nearby.
  claim if result.calendar != own.calendar {
    every other in neighbors {
      if other.calendar == own.calendar {
        neighbors.any(
          better => better.calendar == result.calendar and better.harvest > other.harvest
        )
      }
    }
  }

  var best = own
  for neighbor in neighbors {
    keeps_calendar = neighbor.calendar == own.calendar and best.calendar != own.calendar
    if neighbor.harvest > best.harvest or (neighbor.harvest == best.harvest and keeps_calendar) {
      best = neighbor
    }
  }

  if best.harvest > own.harvest {
    Plan { calendar: best.calendar, reason: :copied(best) }
  } else {
    Plan { calendar: own.calendar, reason: :unbeaten }
  }
}
