// Whether a year's harvest earns a festival.
import ./crop { Baskets }
import ./troubles { Troubles }
import ./valley { Valley }
import ./year { Year }

// A festival needs the valley's `average` harvest per field, after any levy, and at least `poorest`
// in every village. So many `festivals` win the valley.
pub data Goal { average: Size, poorest: Baskets, festivals: Size }

pub data Verdict {
  // The valley's harvest per field, rounded down, and the part of it that officials took.
  gathered: Size,
  levy: Size,
  poorest_village: Size,
  poorest_harvest: Baskets,
}

pub fn Verdict.new(year: Year, valley: Valley, troubles: Troubles) -> Verdict {
  var baskets = 0
  for at, village in valley.villages { baskets += village.fields * year.farms[at].crop.harvested }
  gathered = baskets / valley.villages.sum(village => village.fields)

  poorest = year.farms.find_min_by(farm => farm.crop.harvested) else panic("a valley has villages")
  Verdict {
    gathered,
    levy: min(troubles.levy(year.planting(:nonstop)), gathered),
    poorest_village: poorest,
    poorest_harvest: year.farms[poorest].crop.harvested,
  }
}

pub fn Verdict.kept(self) -> Int { @gathered - @levy }

pub fn Verdict.is_festival(self, goal: Goal) -> Bool {
  @kept() >= goal.average and @poorest_harvest >= goal.poorest
}
