// The planting calendars, which say what a village's fields do in each month.

// 0 is January.
pub type Month = Int where 0 <= it <= 11

// How many of a year's months have been played.
pub type Elapsed = Int where 0 <= it <= 12

pub const month_names: [Str; 12] = [
  "January", "February", "March", "April", "May", "June",
  "July", "August", "September", "October", "November", "December",
]

// A crop spends a month in each of the first four stages.
pub table Stage | water_per_field: Size {
  flooded       | 4
  green         | 2
  heading       | 2
  ripe          | 0
  fallow        | 0
}

// No crop stands over New Year, so a year's harvest is all the work of that year's calendar.
pub table Calendar | title: Str | first_planting: Month | months_apart: Size | crops: Size {
  early            | "Early"    | 0                     | 6                  | 2
  middle           | "Middle"   | 1                     | 6                  | 2
  late             | "Late"     | 2                     | 6                  | 2
  rains            | "Rains"    | 0                     | 4                  | 2
  nonstop          | "Nonstop"  | 0                     | 4                  | 3
}

pub fn Calendar.stage(self, month: Month) -> Stage {
  // Every crop is ripe by December, so changing calendars at New Year never destroys one.
  claim if month == 11 { result is :ripe | :fallow }
  claim if month == 0 { result is :flooded | :fallow }

  elapsed = month - @first_planting
  if elapsed < 0 or elapsed >= @months_apart * @crops { return :fallow }

  match elapsed % @months_apart {
    0 => :flooded
    1 => :green
    2 => :heading
    3 => :ripe
    else => :fallow
  }
}

pub fn Calendar.planted_within(self, months: Elapsed) -> Size {
  min(max(months - @first_planting, 0).ceil_div(@months_apart), @crops)
}

// A crop is reaped three months after the one in which it's planted.
pub fn Calendar.reaped_within(self, months: Elapsed) -> Size { @planted_within(max(months - 3, 0)) }
