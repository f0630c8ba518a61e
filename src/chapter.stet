// The campaign's valleys.
import ./pests { Pests }
import ./troubles { Troubles }
import ./valley { Valley, village, weir }
import ./verdict { Goal }

// `lake` is the water that the lake gives in an average month.
pub table Chapter | title: Str | lake: Size | first_pests: Pests | years: Size {
  petanu          | "Petanu"   | 250        | 60                 | 6
  oos             | "Oos"      | 380        | 30                 | 8
  ayung           | "Ayung"    | 520        | 120                | 10
}

// Winning the last valley wins the campaign.
pub fn Chapter.is_last(self) -> Bool { Int(self) == Chapter.all.size - 1 }

pub fn Chapter.valley(self) -> read Valley {
  claim result.is_sound() by { prove are_valleys_sound }

  match self {
    :petanu => petanu_valley
    :oos => oos_valley
    :ayung => ayung_valley
  }
}

pub fn Chapter.goal(self) -> Goal {
  match self {
    :petanu => Goal { average: 155, poorest: 110, festivals: 4 }
    :oos => Goal { average: 165, poorest: 120, festivals: 4 }
    :ayung => Goal { average: 150, poorest: 100, festivals: 3 }
  }
}

// Years are counted from 0.
pub table troubles_in(chapter: Chapter, year: Size) -> Troubles {
  :petanu | 2      => Troubles { outbreak: "Pejeng" }
  :petanu | 3      => Troubles { drought_percent: 15 }
  :oos    | 2      => Troubles { drought_percent: 20 }
  :oos    | 3      => Troubles { outbreak: "Batuan" }
  :oos    | 4 or 5 => Troubles { quota: 1 }
  :oos    | 6      => Troubles { drought_percent: 25 }
  :ayung  | 0 or 1 => Troubles { quota: 3 }
  :ayung  | 3      => Troubles { outbreak: "Kelusa" }
  :ayung  | 4      => Troubles { drought_percent: 20 }
  :ayung  | 5 or 6 => Troubles { quota: 2 }
  :ayung  | 7      => Troubles { drought_percent: 25 }
  :ayung  | 8      => Troubles { outbreak: "Petang", quota: 1 }
  _       | _      => Troubles {}
}

const are_valleys_sound =
  petanu_valley.is_sound() and oos_valley.is_sound() and ayung_valley.is_sound()

const petanu_valley = Valley.new(
  [
    weir("Tirta Empul", (50, 0), 7, "Sebatu", "Kedisan"),
    village("Sebatu", (32, 0), 12, :early, "Pujung"),
    village("Kedisan", (65, 0), 10, :late, "Gunung Kawi"),
    village("Pujung", (23, 1), 10, :late, "Petulu"),
    weir("Gunung Kawi", (65, 1), 5, "Manuaba", "Pejeng"),
    village("Manuaba", (51, 1), 8, :middle, "Mas"),
    village("Pejeng", (79, 1), 12, :rains, "Bedulu"),
    village("Petulu", (16, 2), 14, :middle),
    village("Mas", (51, 2), 10, :rains),
    village("Bedulu", (84, 2), 12, :early),
  ],
  [("Pujung", "Manuaba"), ("Manuaba", "Pejeng"), ("Mas", "Bedulu")],
)

const oos_valley = Valley.new(
  [
    weir("Ulun Suwi", (50, 0), 4, "Keliki", "Sebali"),
    village("Keliki", (34, 0), 10, :early, "Campuhan"),
    village("Sebali", (66, 0), 12, :early, "Ubud"),
    weir("Campuhan", (34, 1), 5, "Kutuh", "Sayan"),
    village("Kutuh", (21, 1), 8, :early, "Sakti"),
    village("Sayan", (46, 1), 12, :early, "Batuan"),
    village("Ubud", (75, 1), 10, :early, "Silakarang"),
    village("Sakti", (14, 2), 14, :early, "Guwang"),
    village("Batuan", (38, 2), 10, :rains, "Ketewel"),
    weir("Silakarang", (75, 2), 7, "Celuk", "Negari"),
    village("Celuk", (63, 2), 8, :early, "Rangkan"),
    village("Negari", (87, 2), 12, :early, "Gumicik"),
    village("Guwang", (10, 3), 12, :early),
    village("Ketewel", (38, 3), 14, :early),
    village("Rangkan", (63, 3), 10, :early),
    village("Gumicik", (90, 3), 12, :early),
  ],
  [
    ("Kutuh", "Sayan"),
    ("Sakti", "Batuan"),
    ("Celuk", "Negari"),
    ("Ketewel", "Rangkan"),
    ("Rangkan", "Gumicik"),
  ],
)

const ayung_valley = Valley.new(
  [
    weir("Ulun Danu", (50, 0), 5, "Plaga", "Kerta"),
    village("Plaga", (26, 0), 10, :nonstop, "Pucak Mangu"),
    village("Kerta", (68, 0), 8, :nonstop, "Air Jeruk"),
    weir("Pucak Mangu", (26, 1), 5, "Petang", "Getasan"),
    village("Petang", (14, 1), 10, :nonstop, "Sangeh"),
    village("Getasan", (36, 1), 12, :nonstop, "Taman"),
    weir("Air Jeruk", (68, 1), 5, "Buahan", "Puhu"),
    village("Buahan", (58, 1), 10, :nonstop, "Kelusa"),
    village("Puhu", (80, 1), 12, :nonstop, "Kedewatan"),
    village("Sangeh", (10, 2), 12, :nonstop, "Mambal"),
    village("Taman", (30, 2), 8, :nonstop, "Sibang"),
    village("Kelusa", (50, 2), 14, :nonstop, "Sedang"),
    weir("Kedewatan", (80, 2), 5, "Bunutan", "Samu"),
    village("Bunutan", (70, 2), 10, :nonstop, "Kesiman"),
    village("Samu", (90, 2), 8, :late, "Sanur"),
    village("Mambal", (10, 3), 14, :middle),
    village("Sibang", (30, 3), 12, :middle),
    village("Sedang", (50, 3), 10, :nonstop),
    village("Kesiman", (70, 3), 12, :late),
    village("Sanur", (90, 3), 14, :late),
  ],
  [
    ("Petang", "Getasan"),
    ("Buahan", "Puhu"),
    ("Sangeh", "Taman"),
    ("Taman", "Kelusa"),
    ("Bunutan", "Samu"),
    ("Mambal", "Sibang"),
    ("Sedang", "Kesiman"),
    ("Kesiman", "Sanur"),
  ],
)
