// Which neighbor a village copies, and how ties are broken.

const own = Example { village: 0, calendar: :early, harvest: 150 }
const stays = Plan { calendar: :early, reason: :unbeaten }

fn example(village: Size, calendar: Calendar, harvest: Baskets) -> Example {
  Example { village, calendar, harvest }
}

test "a village copies its best neighbor, and not just a better one" {
  best = example(2, :late, 180)
  plan = choose(own, [example(1, :middle, 170), best, example(3, :rains, 90)])
  expect plan == Plan { calendar: :late, reason: :copied(best) }
}

test "a neighbor that only did as well isn't copied" {
  expect choose(own, [example(1, :late, 150)]) == stays
  expect choose(own, [example(1, :late, 151)]).calendar == :late
}

test "a village with no neighbors keeps its calendar" { expect choose(own, []) == stays }

test "a tie goes to the village's own calendar, and then to the first neighbor" {
  expect choose(own, [example(1, :late, 170), example(2, :early, 170)]).calendar == :early
  expect choose(own, [example(1, :late, 170), example(2, :rains, 170)]).calendar == :late
}
