// A year's farming in every village of a valley.
import ./calendar { Calendar, Elapsed, Month }
import ./chapter { Chapter }
import ./crop { Conditions, Crop }
import ./imitation { Example, Plan }
import ./pests { Habitat, Pests }
import ./river { Flow, Gauge, Share, Stop }
import ./troubles { Troubles, outbreak_month }
import ./valley { Valley }

pub data Farm { plan: Plan, pests: Pests, crop: Crop = Crop {} }

// The farms are in the order of the valley's villages.
pub data Year { farms: List<Farm> }

// The calendar that each village has promised to plant, if it has promised one.
pub type Pledges = List<Calendar?>

pub fn Year.first(chapter: Chapter, pledges: Pledges) -> Year {
  claim result.keeps_tradition(chapter.valley())
  claim result.farms.all(farm => farm.crop == Crop {})
  claim result.honors(pledges)
  claim result.persuaded() <= pledges.count(pledge => pledge is not none)

  villages = chapter.valley().villages
  Year {
    farms: List.filled_by(villages.size, at => Farm {
      plan: pledged(pledges, at)
        else Plan { calendar: villages[at].first_calendar, reason: :tradition },
      pests: chapter.first_pests,
    }),
  }
}

// Returns where the water goes in a month, with the weirs set to these shares.
pub fn Year.flow(self, valley: Valley, from_lake: Size, shares: [Share], month: Month) -> Flow {
  proved require valley.is_sound()
  require @farms.size == valley.villages.size, shares.size == valley.weirs.size

  claim result.comes_from(from_lake)
  claim @is_served_by(result, valley, shares, month)

  stops = valley.sites.map(site => match site.place {
    :village(at) => {
      need = valley.villages[at].fields * @farms[at].plan.calendar.stage(month).water_per_field
      Stop { need, share: 10, west: site.west, east: site.east }
    }
    :weir(at) => Stop { need: 0, share: shares[at], west: site.west, east: site.east }
  })

  river.flow(from_lake, stops)
}

// Grows the rice on the water that reached it, and then lets the pests breed and spread.
pub fn Year.work(edit self, valley: Valley, troubles: Troubles, month: Month, flow: Flow) {
  require @farms.size == valley.villages.size

  claim @has_plans_of(old self)
  claim @has_grown(old self, valley, troubles, month, flow)
  claim @has_bred(old self, valley, troubles, month)
  claim if (old self).is_grown_for(month, troubles) { @is_grown_for(month + 1, troubles) }

  habitats =
    @farms.map(farm => Habitat { pests: farm.pests, stage: farm.plan.calendar.stage(month) })
  for at, village in valley.villages {
    invariant every later in at..@farms.size { @farms[later] == (old @farms)[later] }
    invariant every done in 0..at {
      @farms[done].pests == (old self).pests_after(valley, month, done)
    }

    invariant every done in 0..at {
      @farms[done].has_grown(
        (old @farms)[done],
        troubles,
        month,
        flow.gauges[valley.villages[done].site],
      )
    }

    invariant every done in 0..at {
      if (old @farms)[done].is_grown_for(month, troubles) {
        @farms[done].is_grown_for(month + 1, troubles)
      }
    }

    edit farm = @farms[at]
    gauge = flow.gauges[village.site]
    farm.crop.grow(Conditions {
      stage: habitats[at].stage,
      potential: troubles.potential(farm.plan.calendar),
      water_needed: gauge.stop.need,
      water_taken: gauge.taken,
      pests: farm.pests,
    })

    farm.pests = pests.next_month(habitats[at], village.neighbors.map(other => habitats[other]))
  }

  // The pests arrive as the month before ends, so that the map shows them before they feed.
  if month + 1 == outbreak_month and troubles.outbreak is some(name) {
    @farms[valley.village_named(name)].pests = pests.plague
  }
}

pub fn Year.planting(self, calendar: Calendar) -> Size {
  @farms.count(farm => farm.plan.calendar == calendar)
}

pub fn Year.example(self, village: Size) -> Example {
  farm = @farms[village]
  Example { village, calendar: farm.plan.calendar, harvest: farm.crop.harvested }
}

pub fn Year.neighbors_of(self, valley: Valley, village: Size) -> List<Example> {
  valley.villages[village].neighbors.map(other => @example(other))
}

// Returns the start of the next year. Every village looks at this year's harvests, so an example
// travels one neighbor a year.
pub fn Year.following(self, valley: Valley, pledges: Pledges) -> Year {
  claim result.farms.size == @farms.size
  claim result.follows(self, valley)

  // The fields start empty, and the pests stay.
  claim every at, farm in result.farms { farm.crop == Crop {} and farm.pests == @farms[at].pests }

  claim result.honors(pledges)
  claim result.persuaded() <= pledges.count(pledge => pledge is not none)

  Year {
    farms: List.filled_by(@farms.size, at => Farm {
      plan: pledged(pledges, at) else imitation.choose(@example(at), @neighbors_of(valley, at)),
      pests: @farms[at].pests,
    }),
  }
}

fn pledged(pledges: Pledges, village: Size) -> Plan? {
  Plan { calendar: try pledges[village], reason: :persuaded }
}

// Every village that wasn't persuaded followed its best neighbor of the year before.
pub fn Year.follows(self, before: Year, valley: Valley) -> Bool {
  every at, farm in @farms {
    farm.plan.reason is :persuaded
      or imitation.follows_best_neighbor(
        farm.plan,
        before.example(at),
        before.neighbors_of(valley, at),
      )
  }
}

// What `follows` means for one village. This reads the farms themselves, so that it doesn't share
// a slip with the code that looks up the harvests or makes the choice.
pub proof fn reasons_are_true(before: Year, after: Year, valley: Valley, village: Size) {
  require valley.is_sound(), village < valley.villages.size
  require before.farms.size == valley.villages.size, after.farms.size == valley.villages.size
  require after.follows(before, valley)

  spec neighbors = valley.villages[village].neighbors
  spec own = before.farms[village]
  spec plan = after.farms[village].plan

  claim plan.reason is not :tradition
  claim if plan.reason is :unbeaten {
    plan.calendar == own.plan.calendar
      and every other in neighbors { before.farms[other].crop.harvested <= own.crop.harvested }
  }

  claim if plan.reason is :copied(best) {
    neighbors.has(best.village)
      and best.harvest == before.farms[best.village].crop.harvested
      and best.calendar == before.farms[best.village].plan.calendar
      and plan.calendar == best.calendar
      and best.harvest > own.crop.harvested
      and every other in neighbors { before.farms[other].crop.harvested <= best.harvest }
  }
}

// The villages that were persuaded are those that gave a pledge, and each plants as it promised.
pub fn Year.honors(self, pledges: Pledges) -> Bool {
  every at, farm in @farms {
    pledges[at] == if farm.plan.reason is :persuaded { farm.plan.calendar } else { none }
  }
}

// Each village has just the baskets that its calendar plants in this many months, and has harvested
// none that weren't ripe.
pub fn Year.is_grown_for(self, months: Elapsed, troubles: Troubles) -> Bool {
  @farms.all(farm => farm.is_grown_for(months, troubles))
}

fn Farm.is_grown_for(self, months: Elapsed, troubles: Troubles) -> Bool {
  calendar = @plan.calendar
  planted = calendar.planted_within(months) * troubles.potential(calendar)
  reaped = calendar.reaped_within(months) * troubles.potential(calendar)
  @crop.planted() == planted and @crop.harvested <= reaped and @crop.standing <= planted - reaped
}

// Every village that wasn't persuaded plants as it always has, as in a valley's first year.
pub fn Year.keeps_tradition(self, valley: Valley) -> Bool {
  every at, farm in @farms {
    farm.plan.reason is :persuaded
      or farm.plan == Plan { calendar: valley.villages[at].first_calendar, reason: :tradition }
  }
}

pub fn Year.persuaded(self) -> Size { @farms.count(farm => farm.plan.reason is :persuaded) }

pub spec fn Year.has_plans_of(self, other: Year) -> Bool {
  @farms.size == other.farms.size and every at, farm in @farms { farm.plan == other.farms[at].plan }
}

// The flow follows the valley's river. Each village asks for what its fields need in this month,
// and each weir takes nothing and divides as it's set.
pub spec fn Year.is_served_by(
  self,
  flow: Flow,
  valley: Valley,
  shares: [Share],
  month: Month,
) -> Bool {
  flow.gauges.size == valley.sites.size
    and every at, site in valley.sites {
      flow.gauges[at].stop.west == site.west and flow.gauges[at].stop.east == site.east
    }
    and every at, village in valley.villages {
      flow.gauges[village.site].stop.need
        == village.fields * @farms[at].plan.calendar.stage(month).water_per_field
    }
    and every at, weir in valley.weirs {
      flow.gauges[weir.site].stop.need == 0 and flow.gauges[weir.site].stop.share == shares[at]
    }
}

// Each village's rice has grown for a month on the water that it took from the river, and no other.
pub spec fn Year.has_grown(
  self,
  before: Year,
  valley: Valley,
  troubles: Troubles,
  month: Month,
  flow: Flow,
) -> Bool {
  every at, village in valley.villages {
    @farms[at].has_grown(before.farms[at], troubles, month, flow.gauges[village.site])
  }
}

spec fn Farm.has_grown(self, before: Farm, troubles: Troubles, month: Month, gauge: Gauge) -> Bool {
  calendar = before.plan.calendar
  @crop.has_grown(
    before.crop,
    calendar.stage(month),
    troubles.potential(calendar),
    gauge.stop.need,
    gauge.taken,
    before.pests,
  )
}

// Each village's pests have bred for a month and mixed with those of all its neighbors, unless an
// outbreak has brought it a plague.
pub spec fn Year.has_bred(
  self,
  before: Year,
  valley: Valley,
  troubles: Troubles,
  month: Month,
) -> Bool {
  every at in 0..valley.villages.size {
    @farms[at].pests
      == if is_struck(valley, troubles, month, at) {
        pests.plague
      } else {
        before.pests_after(valley, month, at)
      }
  }
}

// A village that rests along with all its neighbors is left with at most a fifth of the worst
// infestation among them, unless an outbreak strikes it.
pub proof fn resting_together_starves_pests(
  before: Year,
  after: Year,
  valley: Valley,
  troubles: Troubles,
  month: Month,
  village: Size,
  worst: Pests,
) {
  require valley.is_sound(), village < valley.villages.size
  require before.farms.size == valley.villages.size, after.farms.size == valley.villages.size
  require after.has_bred(before, valley, troubles, month)
  require not is_struck(valley, troubles, month, village)
  require before.farms[village].rests(month, worst)
  require every other in valley.villages[village].neighbors {
    before.farms[other].rests(month, worst)
  }

  claim after.farms[village].pests <= max(worst / 5, pests.fewest)
}

spec fn Farm.rests(self, month: Month, worst: Pests) -> Bool {
  @plan.calendar.stage(month) is :fallow and @pests <= worst
}

spec fn is_struck(valley: Valley, troubles: Troubles, month: Month, village: Int) -> Bool {
  month + 1 == outbreak_month
    and troubles.outbreak is some(name)
    and valley.village_named(name) == village
}

spec fn Year.pests_after(self, valley: Valley, month: Month, village: Int) -> Int {
  pests.next_month(
    @farms[village].habitat(month),
    valley.villages[village].neighbors.map(other => @farms[other].habitat(month)),
  )
}

spec fn Farm.habitat(self, month: Month) -> Habitat {
  Habitat { pests: @pests, stage: @plan.calendar.stage(month) }
}
