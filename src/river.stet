// One month's water, on its way from the lake to the sea.

// The tenths of a weir's water that go down its west branch. The rest goes east.
pub type Share = Int where 0 <= it <= 10

// A place on the river, which takes what it needs and divides the rest between two later stops.
// A village has both branches lead to one stop, and a weir needs nothing. The position after the
// last stop is the sea.
pub data Stop { need: Size, share: Share, west: Size, east: Size }

// What happened at a stop.
pub data Gauge { stop: Stop, arriving: Size, taken: Size, to_west: Size, to_east: Size }

pub fn Gauge.is_short(self) -> Bool { @taken < @stop.need }

pub data Flow { gauges: List<Gauge>, to_sea: Size }

pub fn runs_downhill(stops: [Stop]) -> Bool {
  every at, stop in stops {
    at < stop.west <= stops.size and at < stop.east <= stops.size
  }
}

// The flow is the lake's water, and no other.
pub spec fn Flow.comes_from(self, from_lake: Int) -> Bool {
  every gauge in @gauges { is_fair(gauge) }
    and every at, gauge in @gauges {
      gauge.arriving == sent_to(@gauges[..at], at) + if at == 0 { from_lake } else { 0 }
    }
    and @gauges.sum(gauge => gauge.taken) + @to_sea == from_lake
}

// Returns all the water that these stops send straight to a position.
spec fn sent_to(gauges: [Gauge], position: Int) -> Int {
  gauges.sum(
    gauge => (if gauge.stop.west == position { gauge.to_west } else { 0 })
      + (if gauge.stop.east == position { gauge.to_east } else { 0 })
  )
}

// A stop takes what it needs if it can, passes on all the rest, and divides that as it's set to.
spec fn is_fair(gauge: Gauge) -> Bool {
  gauge.taken == min(gauge.stop.need, gauge.arriving)
    and gauge.to_west + gauge.to_east == gauge.arriving - gauge.taken
    and gauge.to_west == (gauge.arriving - gauge.taken) * gauge.stop.share / 10
}

fn Stop.measure(self, arriving: Size) -> Gauge {
  taken = min(@need, arriving)
  passed = arriving - taken
  to_west = passed * @share / 10
  Gauge { stop: self, arriving, taken, to_west, to_east: passed - to_west }
}

// The lake feeds the first stop.
pub fn flow(from_lake: Size, stops: [Stop]) -> Flow {
  require runs_downhill(stops)

  claim result.gauges.size == stops.size
  claim every at, gauge in result.gauges { gauge.stop == stops[at] and is_fair(gauge) }

  // A stop receives just what those above it passed on to it.
  claim every at, gauge in result.gauges {
    gauge.arriving == sent_to(result.gauges[..at], at) + if at == 0 { from_lake } else { 0 }
  }

  // No water appears or vanishes.
  claim result.gauges.sum(gauge => gauge.taken) + result.to_sea == from_lake

  var waiting = List.filled(stops.size + 1, Size(0)), gauges = List<Gauge>()
  waiting[0] = from_lake
  for at, stop in stops {
    invariant gauges.sum(gauge => gauge.taken) + waiting.sum() == from_lake
    invariant every done in 0..at { waiting[done] == 0 }
    invariant every later in at..waiting.size {
      waiting[later] == sent_to(gauges, later) + if later == 0 { from_lake } else { 0 }
    }

    gauge = stop.measure(replace(edit waiting[at], 0))
    waiting[stop.west] += gauge.to_west
    waiting[stop.east] += gauge.to_east
    gauges.push(gauge)
  }

  Flow { gauges, to_sea: waiting[stops.size] }
}
