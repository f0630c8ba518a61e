// The state of the interface, and what the player can do to it.
import ./calendar { Calendar, Month, month_names }
import ./game { Game }
import ./layers { Layer, Lens }
import ./river { Share }
import ./valley { Site }
import ./words

pub data App {
  game: Game,
  // The game as it was before each month that can be taken back, oldest first. This isn't saved.
  earlier: List<Frozen<Game>> = [],
  // One of the valley's sites.
  selected: Size = 0,
  lens: Lens = Lens {},
  page: Page = :map,
  // The months are playing by themselves, until New Year or a key.
  is_running: Bool = false,
  // The answer to the last key, if it needs one.
  notice: Text = "",
  // Why the latest move couldn't be saved.
  save_failure: Text? = none,
}

pub type Page =
  | map
  | briefing
  | help
  | new_game
  | persuasion(village: Size)
  | plan(weir: Size, month: Month?)  // With no month, the cursor is on the usual share.
  | forecast
  | report(year: Size)
  | history(year: Size, village: Size)

pub table Direction | east: Int | south: Int {
  left              | -1        | 0
  right             | 1         | 0
  up                | 0         | -1
  down              | 0         | 1
}

pub fn App.new(take game: Game) -> App {
  is_untouched = game == Game.new(game.chapter)
  var app = App { game, page: if is_untouched { :briefing } else { :map } }
  app.look_at_latest()
  app
}

pub fn App.start_new_game(edit self) {
  self = App { ..App.new(Game.new(@game.next_chapter())), save_failure: @save_failure }
}

pub fn App.next_month(edit self) {
  if @game.status() is not :playing { return }

  @earlier.push(Frozen.of(@game))
  @game.play_month()
  @look_at_latest()
  if @game.month == 0 {
    @earlier.clear()
    @is_running = false
    @page = :report(@game.past.size - 1)
  }
}

pub fn App.take_back_month(edit self) {
  // A year that has ended is final, and so is a valley that's won or lost.
  claim @game.past == old @game.past
  claim if old @game.month == 0 or (old @game).status() is not :playing { @game == old @game }

  before = @earlier.pop() else {
    @notice = "There's nothing to take back: {why_final(@game)}."
    return
  }

  @game.take_back(before.value)
  @look_at_latest()
  @notice = "{month_names[@game.month]} was taken back."
}

fn why_final(game: Game) -> Str {
  if game.status() is not :playing { return "the valley is over" }
  if game.month == 0 { return "no month of this year has been played" }
  "last month was played in an earlier sitting"
}

pub fn App.open_plan(edit self) {
  claim @game == old @game

  weir = if @game.valley().sites[@selected].place is :weir(at) { at } else { 0 }
  @look_ahead(:plan(weir, @game.month))
}

pub fn App.open_forecast(edit self) {
  claim @game == old @game

  @look_ahead(:forecast)
}

// Opens a page about the current year, whichever year is on the map.
fn App.look_ahead(edit self, page: Page) {
  if @game.status() is :playing {
    @look_at_latest()
    @page = page
  } else {
    @notice = "The valley is over."
  }
}

// Moves the plan's cursor, as far as the grid's edges. The usual share comes before January,
// in column -1, for which `Month.of` gives none.
pub fn App.move_plan_cursor(edit self, direction: Direction) {
  :plan(weir, month) = @page else return
  column = if month is some(at) { at } else { -1 }
  @page = :plan(
    (weir + direction.south).clamp(0, @game.shares.size - 1),
    Month.of(min(column + direction.east, 11)),
  )
}

const nothing_to_look_back_on = "There's nothing to look back on until a year has passed."

pub fn App.open_report(edit self) {
  match @year_to_look_back_on() {
    some(year) => @page = :report(year)
    none => @notice = nothing_to_look_back_on
  }
}

pub fn App.open_history(edit self) {
  village = if @game.valley().sites[@selected].place is :village(at) { at } else { 0 }
  match @year_to_look_back_on() {
    some(year) => @page = :history(year, village)
    none => @notice = nothing_to_look_back_on
  }
}

// Returns the past year that's on the map, or else the last one to end, if any has.
fn App.year_to_look_back_on(self) -> Size? { @lens.past_year else Size.of(@game.past.size - 1) }

// Moves through the years and villages of a report or the history, as far as their ends.
pub fn App.browse(edit self, direction: Direction) {
  last_year = @game.past.size - 1
  last_village = @game.valley().villages.size - 1
  match @page {
    :report(year) => @page = :report((year + direction.east).clamp(0, last_year))
    :history(year, village) => @page = :history(
      (year + direction.east).clamp(0, last_year),
      (village + direction.south).clamp(0, last_village),
    )
    :map | :briefing | :help | :new_game | :persuasion(_) | :plan(_, _) | :forecast => {}
  }
}

pub fn App.open_past_map(edit self, year: Size, village: Size) {
  @page = :map
  @selected = @game.valley().villages[village].site
  @look_at(year)
}

// Selects the map's nearest site that lies in this direction, and prefers one that's straight
// ahead.
pub fn App.select_site_toward(edit self, direction: Direction) {
  sites = @game.valley().sites
  from = sites[@selected]
  var nearest: (Int, Size)? = none
  for at, site in sites {
    (east, south) = (site.spot.across - from.spot.across, depth(site) - depth(from))
    ahead = east * direction.east + south * direction.south
    aside = (east * direction.south + south * direction.east).abs()
    distance = ahead + aside * if direction.south == 0 { 4 } else { 1 }
    if ahead > 0 and (nearest is not some((least, _)) or distance < least) {
      nearest = (distance, at)
    }
  }

  if nearest is some((_, at)) { @selected = at }
}

// How far down the mountain a site is, in about the same units as `across`.
fn depth(site: Site) -> Int {
  30 * site.spot.tier + if site.place is :weir(_) { 0 } else { 15 }
}

pub fn App.select_next_site(edit self) { @selected = (@selected + 1) % @game.valley().sites.size }

// Sends this many more tenths of the selected weir's water west, unless a branch is already closed.
// It turns whichever share counts this month.
pub fn App.turn_weir(edit self, tenths: Int) {
  :weir(at) = @game.valley().sites[@selected].place else {
    @notice = "Choose a weir ▲ first, with the arrows."
    return
  }

  @look_at_latest()
  if @game.status() is not :playing { return }

  month = @game.month
  @turn_share(at, if @game.has_own_share(at, month) { month } else { none }, tenths)
}

// Turns a month's share, which makes it that month's own, or the usual one if there's no month.
pub fn App.turn_share(edit self, weir: Size, month: Month?, tenths: Int) {
  if month is some(own) {
    share = Share.of(@game.share(weir, own) + tenths) else return
    @game.set_own_share(weir, own, share)
  } else {
    share = Share.of(@game.shares[weir] + tenths) else return
    @game.set_share(weir, share)
  }
}

pub fn App.begin_persuading(edit self) {
  claim @game == old @game

  :village(at) = @game.valley().sites[@selected].place else {
    @notice = "Choose a village first, with the arrows."
    return
  }

  if not @game.has_year_to_plan() {
    @notice = "There's no year left to plan."
  } else {
    @look_at_latest()
    @page = :persuasion(at)
  }
}

pub fn App.persuade(edit self, village: Size, calendar: Calendar?) {
  @page = :map
  had_pledge = @game.open_pledges()[village] is not none
  @notice = if not @game.persuade(village, calendar) {
    words.refusal(@game)
  } else if calendar is some(promised) {
    words.promise(@game, village, promised)
  } else {
    words.withdrawal(@game, village, had_pledge)
  }
}

// A past year has no map of the fields, since they changed every month.
pub fn App.next_layer(edit self) {
  next = Layer.all[(Int(@lens.layer) + 1) % Layer.all.size]
  @lens.layer = if next is :fields and @lens.past_year is not none { :water } else { next }
}

// Turns the map to a past year or the current one. Any other year is ignored.
pub fn App.look_at(edit self, year: Int) {
  if 0 <= year < @game.past.size {
    @lens = Lens {
      layer: if @lens.layer is :fields { :harvest } else { @lens.layer },
      past_year: year,
    }
  } else if year == @game.latest_year() and @lens.past_year is not none {
    @lens = Lens {}
  }
}

fn App.look_at_latest(edit self) { @look_at(@game.latest_year()) }
