// How one month's water is taken and divided on its way to the sea.

fn village(need: Size, next: Size) -> Stop { Stop { need, share: 10, west: next, east: next } }

// A weir, with two villages on its west branch and one on its east.
fn forked(share: Share) -> List<Stop> {
  [Stop { need: 0, share, west: 1, east: 3 }, village(40, 2), village(40, 4), village(20, 4)]
}

fn taken(from_lake: Size, stops: [Stop]) -> List<Size> {
  flow(from_lake, stops).gauges.map(gauge => gauge.taken)
}

test "the village upstream drinks first" { expect taken(100, forked(5)) == [0, 40, 10, 20] }

test "water that's sent down the wrong branch runs to the sea" {
  expect flow(100, forked(5)).to_sea == 30
  expect flow(100, forked(8)).to_sea == 0 and taken(100, forked(8)) == [0, 40, 40, 20]
}

test "a closed branch is dry" {
  expect taken(100, forked(0)) == [0, 0, 0, 20]
  expect taken(100, forked(10)) == [0, 40, 40, 0]
}

test "a measure that can't be divided isn't lost" { expect taken(3, forked(5)) == [0, 1, 0, 2] }
test "a dry lake waters nobody" { expect taken(0, forked(5)) == [0, 0, 0, 0] }
