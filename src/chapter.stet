// The campaign's valleys.
import ./calendar { Month }
import ./pests { Pests }
import ./valley { Valley, village, weir }

// `lake` is the water that the lake gives in an average month.
pub table Chapter | title: Str | lake: Size | first_pests: Pests | years: Size {
  petanu          | "Petanu"   | 250        | 60                 | 6
}

pub fn Chapter.valley(self) -> read Valley {
  match self {
    :petanu => petanu_valley
  }
}

// The rains last from November to April.
const season_percent: [Size; 12] = [120, 120, 115, 105, 95, 85, 80, 80, 80, 85, 100, 115]

pub fn Chapter.water_from_lake(self, month: Month) -> Size { @lake * season_percent[month] / 100 }

const petanu_valley = Valley.new(
  [
    weir("Tirta Empul", (48, 0), 7, "Sebatu", "Kedisan"),
    village("Sebatu", (32, 0), 12, :early, "Pujung"),
    village("Kedisan", (65, 0), 10, :late, "Gunung Kawi"),
    village("Pujung", (23, 1), 10, :late, "Petulu"),
    weir("Gunung Kawi", (65, 1), 5, "Manuaba", "Pejeng"),
    village("Manuaba", (51, 1), 8, :middle, "Mas"),
    village("Pejeng", (79, 1), 12, :rains, "Bedulu"),
    village("Petulu", (16, 2), 14, :middle),
    village("Mas", (51, 2), 10, :rains),
    village("Bedulu", (84, 2), 12, :early),
  ],
  [("Pujung", "Manuaba"), ("Manuaba", "Pejeng"), ("Mas", "Bedulu")],
)
