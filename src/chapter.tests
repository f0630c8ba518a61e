// Each valley's river, neighbors and outbreaks are described soundly.
import ./river

test "every river runs downhill, and reaches each site by one way" {
  sites = each(Chapter.all).valley().sites
  stops = sites.map(site => river.Stop { need: 0, share: 5, west: site.west, east: site.east })
  expect river.runs_downhill(stops)
  for at in 1..sites.size {
    expect sites.count(site => site.west == at or site.east == at) == 1
  }
}

test "every village has neighbors, and is their neighbor too" {
  villages = each(Chapter.all).valley().villages
  for at, own in villages {
    expect own.neighbors.size > 0 and not own.neighbors.has(at)
    for other in own.neighbors {
      expect villages[other].neighbors.count(back => back == at) == 1
    }
  }
}

test "neighbors are next on the river, even past a weir, or joined by a footpath" {
  petanu = Chapter.petanu.valley()
  neighbors = petanu.villages[petanu.village_named("Manuaba")].neighbors
  names = neighbors.map(other => petanu.villages[other].name)
  expect names == ["Kedisan", "Pujung", "Pejeng", "Mas"]
}

// Returns the nearest village upstream of a site.
fn village_above(valley: Valley, position: Size) -> Size? {
  above = try valley.sites.find_where(site => site.west == position or site.east == position)
  if valley.sites[above].place is :village(at) { at } else { village_above(valley, above) }
}

test "in every valley, the neighbors are just those that the river and the footpaths join" {
  land = each(Chapter.all).valley()
  for at, own in land.villages {
    for other, theirs in land.villages {
      is_joined = village_above(land, own.site) == other
        or village_above(land, theirs.site) == at
        or land.footpaths.has((min(at, other), max(at, other)))
      expect own.neighbors.has(other) == is_joined
    }
  }
}

test "a branch waters every village below it" {
  expect Chapter.petanu.valley().villages_from(2) == [1, 3, 6, 4, 7]
}

test "every outbreak is at one of its valley's villages" {
  chapter = each(Chapter.all)
  for year in 0..chapter.years {
    name = troubles_in(chapter, year).outbreak else continue
    expect chapter.valley().villages.any(own => own.name == name)
  }
}
