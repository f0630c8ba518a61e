// The state of the interface, and what the player can do to it.
import ./calendar { Calendar }
import ./game { Game, pledges_a_year }
import ./layers { Layer, Lens }
import ./river { Share }
import ./valley { Site }

pub data App {
  game: Game,
  // One of the valley's sites.
  selected: Size = 0,
  lens: Lens = Lens {},
  page: Page = :map,
  // The answer to the last key, if it needs one.
  notice: Text = "",
}

pub type Page = map | persuasion(village: Size)

pub table Direction | east: Int | south: Int {
  left              | -1        | 0
  right             | 1         | 0
  up                | 0         | -1
  down              | 0         | 1
}

pub fn App.new(take game: Game) -> App { App { game } }

pub fn App.next_month(edit self) {
  @look_at(@game.past.size)
  if @game.status() is :playing { @game.play_month() }
}

// Selects the nearest site that lies in this direction, and prefers one that's straight ahead.
pub fn App.move(edit self, direction: Direction) {
  sites = @game.valley().sites
  from = sites[@selected]
  var nearest: (Int, Size)? = none
  for at, site in sites {
    (east, south) = (site.spot.across - from.spot.across, depth(site) - depth(from))
    ahead = east * direction.east + south * direction.south
    aside = (east * direction.south + south * direction.east).abs()
    distance = ahead + aside * if direction.south == 0 { 4 } else { 1 }
    if ahead > 0 and (nearest is not some((least, _)) or distance < least) {
      nearest = (distance, at)
    }
  }

  if nearest is some((_, at)) { @selected = at }
}

// How far down the mountain a site is, in about the same units as `across`.
fn depth(site: Site) -> Int {
  30 * site.spot.tier + if site.place is :weir(_) { 0 } else { 15 }
}

pub fn App.select_next(edit self) { @selected = (@selected + 1) % @game.valley().sites.size }

// Sends this many more tenths of the selected weir's water west, unless a branch is already closed.
pub fn App.turn_weir(edit self, tenths: Int) {
  :weir(at) = @game.valley().sites[@selected].place else {
    @notice = "Choose a weir ▲ first, with the arrows."
    return
  }

  @look_at(@game.past.size)
  if Share.of(@game.shares[at] + tenths) is some(share) { @game.set_share(at, share) }
}

pub fn App.begin_persuading(edit self) {
  :village(at) = @game.valley().sites[@selected].place else {
    @notice = "Choose a village first, with the arrows."
    return
  }

  if @game.status() is not :playing or @game.pledge_year() == @game.chapter.years {
    @notice = "There's no year left to plan."
  } else {
    @look_at(@game.past.size)
    @page = :persuasion(at)
  }
}

pub fn App.persuade(edit self, village: Size, calendar: Calendar?) {
  @page = :map
  name = @game.valley().villages[village].name
  @notice = if not @game.persuade(village, calendar) {
    "Only {pledges_a_year} villages a year will listen. To free one marked ★, press p and 0 there."
  } else if calendar is some(promised) {
    "{name} will plant {promised.title} in year {@game.pledge_year() + 1}."
  } else {
    "{name} is left to itself."
  }
}

// A past year has no map of the fields, since they changed every month.
pub fn App.next_layer(edit self) {
  next = Layer.all[(Int(@lens.layer) + 1) % Layer.all.size]
  @lens.layer = if next is :fields and @lens.past_year is not none { :water } else { next }
}

// Turns the map to a past year or the current one. Any other year is ignored.
pub fn App.look_at(edit self, year: Int) {
  if 0 <= year < @game.past.size {
    @lens = Lens {
      layer: if @lens.layer is :fields { :harvest } else { @lens.layer },
      past_year: year,
    }
  } else if year == @game.past.size and @lens.past_year is not none {
    @lens = Lens {}
  }
}

pub fn App.shown_year(self) -> Size { @lens.past_year else @game.past.size }
