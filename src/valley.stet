// The lie of the land: the river's course, its weirs, and which villages are neighbors.
import ./calendar { Calendar }
import ./river { Share }

// A position in a valley's `villages` or `weirs`.
pub type Place = village(Size) | weir(Size)

// Where something is on the mountainside. `across` is a percentage from the west, and the villages
// lie in tiers from the top. A weir is just above the villages of its tier.
pub data Spot { across: Size, tier: Size }

// A place on the river. `west` and `east` are the next sites, as in a `river.Stop`.
pub data Site { place: Place, name: Text, spot: Spot, west: Size, east: Size }

pub data Village {
  name: Text,
  site: Size,
  fields: Size,
  first_calendar: Calendar,
  // Pests spread between neighbors, and neighbors copy each other.
  neighbors: List<Size> = [],
}

pub data Weir { site: Size, first_share: Share }

pub data Valley {
  // Each comes after the one that feeds it.
  sites: List<Site> = [],
  villages: List<Village> = [],
  weirs: List<Weir> = [],
  // Pairs of neighbors on different streams, with the western one first.
  footpaths: List<(Size, Size)> = [],
}

// A line of a valley's description, which names the places downstream. "" is the sea.
pub data Landmark { name: Str, spot: Spot, kind: Kind, west: Str, east: Str }

pub type Kind = village(fields: Size, Calendar) | weir(Share)

pub fn village(
  name: Str,
  at: (Size, Size),
  fields: Size,
  calendar: Calendar,
  next: Str = "",
) -> Landmark {
  spot = Spot { across: at.0, tier: at.1 }
  Landmark { name, spot, kind: :village(fields, calendar), west: next, east: next }
}

pub fn weir(name: Str, at: (Size, Size), share: Share, west: Str, east: Str) -> Landmark {
  Landmark { name, spot: Spot { across: at.0, tier: at.1 }, kind: :weir(share), west, east }
}

// Valleys are constants, so a mistake in a description stops the build. Villages are neighbors if
// one is next below the other on the river, or a footpath joins them.
pub fn Valley.new(landmarks: [Landmark], footpaths: [(Str, Str)]) -> Valley {
  var valley = Valley {}
  for site, landmark in landmarks {
    name = landmark.name
    place: Place = match landmark.kind {
      :village(fields, first_calendar) => {
        valley.villages.push(Village { name, site, fields, first_calendar })
        :village(valley.villages.size - 1)
      }
      :weir(first_share) => {
        valley.weirs.push(Weir { site, first_share })
        :weir(valley.weirs.size - 1)
      }
    }

    (west, east) = (position(landmarks, landmark.west), position(landmarks, landmark.east))
    valley.sites.push(Site { place, name, spot: landmark.spot, west, east })
  }

  for upper in 0..valley.villages.size {
    next = valley.sites[valley.villages[upper].site].west
    for lower in valley.first_villages_from(next) { valley.join(upper, lower) }
  }

  for (west, east) in footpaths {
    pair = (valley.village_named(west), valley.village_named(east))
    valley.footpaths.push(pair)
    valley.join(pair.0, pair.1)
  }

  valley
}

fn position(landmarks: [Landmark], name: Str) -> Size {
  if name.is_empty() { return landmarks.size }
  landmarks.find_where(landmark => landmark.name == name) else panic("there's no such landmark")
}

fn Valley.join(edit self, one: Size, other: Size) {
  for (from, to) in [(one, other), (other, one)] {
    @villages[from].neighbors.push(to)
    @villages[from].neighbors.sort()
  }
}

// Returns the first village on each branch, from this site down.
fn Valley.first_villages_from(self, position: Size) -> List<Size> {
  site = @sites.get(position) else return []
  match site.place {
    :village(village) => [village]
    :weir(_) => @first_villages_from(site.west) + @first_villages_from(site.east)
  }
}

// Returns every village from this site down to the sea.
pub fn Valley.villages_from(self, position: Size) -> List<Size> {
  site = @sites.get(position) else return []
  match site.place {
    :village(village) => [village] + @villages_from(site.west)
    :weir(_) => @villages_from(site.west) + @villages_from(site.east)
  }
}

pub fn Valley.village_named(self, name: Str) -> Size {
  @villages.find_where(village => village.name == name) else panic("there's no such village")
}

// Every village and weir has one site of its own, there are no other sites, and a village's
// neighbors are other villages that count it as their neighbor too.
pub fn Valley.is_sound(self) -> Bool {
  @sites.size == @villages.size + @weirs.size
    and every at, village in @villages {
      village.site < @sites.size and @sites[village.site].place == :village(at)
    }
    and every at, weir in @weirs {
      weir.site < @sites.size and @sites[weir.site].place == :weir(at)
    }
    and every at, village in @villages {
      village.neighbors.all(
        other => other != at and other < @villages.size and @villages[other].neighbors.has(at)
      )
    }
}
