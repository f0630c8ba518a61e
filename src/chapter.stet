// The campaign's valleys.
import ./pests { Pests }
import ./troubles { Troubles }
import ./valley { Valley, village, weir }
import ./verdict { Goal }

// `lake` is the water that the lake gives in an average month.
pub table Chapter | title: Str | lake: Size | first_pests: Pests | years: Size {
  petanu          | "Petanu"   | 250        | 60                 | 6
}

pub fn Chapter.valley(self) -> read Valley {
  match self {
    :petanu => petanu_valley
  }
}

pub fn Chapter.goal(self) -> Goal {
  match self {
    :petanu => Goal { average: 165, poorest: 120, festivals: 4 }
  }
}

// Years are counted from 0.
pub table troubles(chapter: Chapter, year: Size) -> Troubles {
  :petanu | 2 => Troubles { outbreak: "Pejeng" }
  :petanu | 3 => Troubles { drought_percent: 15 }
  _       | _ => Troubles {}
}

const petanu_valley = Valley.new(
  [
    weir("Tirta Empul", (48, 0), 7, "Sebatu", "Kedisan"),
    village("Sebatu", (32, 0), 12, :early, "Pujung"),
    village("Kedisan", (65, 0), 10, :late, "Gunung Kawi"),
    village("Pujung", (23, 1), 10, :late, "Petulu"),
    weir("Gunung Kawi", (65, 1), 5, "Manuaba", "Pejeng"),
    village("Manuaba", (51, 1), 8, :middle, "Mas"),
    village("Pejeng", (79, 1), 12, :rains, "Bedulu"),
    village("Petulu", (16, 2), 14, :middle),
    village("Mas", (51, 2), 10, :rains),
    village("Bedulu", (84, 2), 12, :early),
  ],
  [("Pujung", "Manuaba"), ("Manuaba", "Pejeng"), ("Mas", "Bedulu")],
)
