// The droughts, outbreaks and official pressure that a year can bring.
import ./calendar { Calendar, Month }
import ./crop { Baskets, full_crop }

pub data Troubles {
  // The lake gives this much less water all year.
  drought_percent: Size = 0,
  // The name of a village that has a plague of pests in `outbreak_month`.
  outbreak: Text? = none,
  // Officials want this many villages to plant nonstop.
  quota: Size = 0,
}

pub const outbreak_month: Month = 2

// While there's a quota, officials give fertilizer to every village that plants nonstop.
pub const fertilized_crop: Baskets = 120

// For each village that's missing from the quota, officials take this from the valley's average.
pub const levy_per_village = 15

// The rains last from November to April.
const season_percent: [Size; 12] = [120, 120, 115, 105, 95, 85, 80, 80, 80, 85, 100, 115]

pub fn is_rainy(month: Month) -> Bool { season_percent[month] >= 100 }

pub fn Troubles.water_from_lake(self, average: Size, month: Month) -> Size {
  average * season_percent[month] * (100 - @drought_percent) / 10_000
}

pub fn Troubles.potential(self, calendar: Calendar) -> Baskets {
  if @quota > 0 and calendar is :nonstop { fertilized_crop } else { full_crop }
}

pub fn Troubles.levy(self, nonstop_villages: Size) -> Size {
  max(@quota - nonstop_villages, 0) * levy_per_village
}

expect Troubles {}.water_from_lake(200, 0) == 240
expect Troubles { drought_percent: 25 }.water_from_lake(200, 7) == 120
expect Troubles { quota: 1 }.potential(:nonstop) == 120
expect Troubles { quota: 1 }.potential(:early) == 100
expect Troubles {}.potential(:nonstop) == 100
expect [0, 1, 2, 3].map(nonstop => Troubles { quota: 2 }.levy(nonstop)) == [30, 15, 0, 0]
