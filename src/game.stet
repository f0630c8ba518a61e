// A game in one valley, and the player's moves. It knows nothing about the screen.
part game_proofs, game_saving

import json { Json }
import ./calendar { Calendar, Month }
import ./chapter { Chapter, troubles_in }
import ./river { Flow, Share }
import ./troubles { Troubles }
import ./valley { Valley }
import ./verdict { Verdict }
import ./year { Pledges, Year, reasons_are_true }

pub const pledges_a_year = 3

// A weir's share in each month that has one of its own.
pub type OwnShares = [Share?; 12]

pub type Game {
  pub readonly chapter: Chapter,
  pub readonly past: List<Year> = [],
  pub readonly current: Year,
  // The month that will be played next.
  pub readonly month: Month = 0,
  // The water plan, which repeats every year. Each weir has a usual share, which counts in the
  // months that have none of their own.
  pub readonly shares: List<Share>,
  pub readonly own_shares: List<OwnShares>,
  // Pledges queue up for the Januaries to come. `pledges` are for the first one that will be
  // played, and `waiting_pledges` for the one after it. Playing January moves the queue up, and
  // taking that month back moves it down again.
  //
  //                 pledges        waiting_pledges
  //   In January    this year's    next year's, if January was taken back
  //   After it      next year's    none
  //
  // Other modules ask for `open_pledges` or `next_years_pledges`, and needn't know any of this.
  pledges: Pledges,
  waiting_pledges: Pledges,
}
  claim @shares.size == @chapter.valley().weirs.size
  claim @own_shares.size == @shares.size
  claim @current.farms.size == @chapter.valley().villages.size
  claim @pledges.size == @current.farms.size
  claim @waiting_pledges.size == @pledges.size
  claim every year in @past { year.farms.size == @current.farms.size }

  // Only a few villages are persuaded in any year, and they do as they promised.
  claim @pledges.count(pledge => pledge is not none) <= pledges_a_year
  claim @waiting_pledges.count(pledge => pledge is not none) <= pledges_a_year
  claim @current.persuaded() <= pledges_a_year
  claim every year in @past { year.persuaded() <= pledges_a_year }
  claim if @month == 0 { @current.honors(@pledges) }
  claim if @month > 0 { @waiting_pledges.all(pledge => pledge is none) }

  // All the others have followed their best neighbors, in every year but the first.
  claim every at in 1..@past.size { @past[at].follows(@past[at - 1], @chapter.valley()) }
  claim if @past.last() is some(before) { @current.follows(before, @chapter.valley()) }
  claim (@past.first() else @current).keeps_tradition(@chapter.valley())

  // No village has more rice, or less, than its calendar has planted so far.
  claim @current.is_grown_for(@month, troubles_in(@chapter, @past.size))
  claim every at, year in @past { year.is_grown_for(12, troubles_in(@chapter, at)) }

  // Play stops at the valley's last year, or at the festival that wins it.
  claim @past.size <= @chapter.years
  claim festivals(@chapter, @past) <= @chapter.goal().festivals

  // No year has begun after the valley was won or lost.
  claim every year in 0..@past.size { status_after(@chapter, @past[..year]) is :playing }
  claim @month == 0 or status_after(@chapter, @past) is :playing

  // No move rewrites a year that has ended.
  claim every method { (old @past).is_prefix_of(@past) }

pub fn Game.new(chapter: Chapter) -> Game {
  claim every months in result.own_shares { months.all(own => own is none) }

  valley = chapter.valley()
  pledges = no_pledges(valley.villages.size)
  shares = valley.weirs.map(weir => weir.first_share)
  own_shares = no_own_shares(shares.size)
  current = Year.first(chapter, pledges)
  Game { chapter, current, shares, own_shares, pledges, waiting_pledges: pledges }
}

fn no_own_shares(weirs: Size) -> List<OwnShares> { List.filled(weirs, [none; 12]) }

fn no_pledges(villages: Size) -> Pledges { List.filled(villages, none) }

pub fn Game.valley(self) -> read Valley { @chapter.valley() }

// Years are counted from 0, and the last is the current one.
pub fn Game.year(self, year: Size) -> read Year {
  if year == @past.size { @current } else { @past[year] }
}

// Returns the neighbor whom a village copied, if that changed its calendar for this year.
pub fn Game.switched_to_copy(self, year: Size, village: Size) -> Size? {
  require year <= @past.size, village < @current.farms.size

  // Every change of calendar that the player didn't ask for has a neighbor to show for it.
  claim (result is not none)
    == (year > 0
      and @year(year).farms[village].plan.reason is not :persuaded
      and @year(year).farms[village].plan.calendar != @past[year - 1].farms[village].plan.calendar)

  // That neighbor had the calendar, harvested more, and was beaten by no other. This reads the
  // history itself, so that it doesn't share a slip with the code that makes the choice.
  claim if result is some(model) {
    (before, neighbors) = (@past[year - 1].farms, @valley().villages[village].neighbors)
    neighbors.has(model)
      and before[model].plan.calendar == @year(year).farms[village].plan.calendar
      and before[model].crop.harvested > before[village].crop.harvested
      and neighbors.all(other => before[other].crop.harvested <= before[model].crop.harvested)
  }

  :copied(best) = @year(year).farms[village].plan.reason else return none
  proof reasons_are_true(@past[year - 1], @year(year), @valley(), village)
  if best.calendar == @past[year - 1].farms[village].plan.calendar { none } else { best.village }
}

pub fn Game.troubles(self, year: Size) -> Troubles { troubles_in(@chapter, year) }

// Returns the share that counts for a weir in a month.
pub fn Game.share(self, weir: Size, month: Month) -> Share {
  @own_shares[weir][month] else @shares[weir]
}

pub fn Game.has_own_share(self, weir: Size, month: Month) -> Bool {
  @own_shares[weir][month] is not none
}

fn Game.shares_in(self, month: Month) -> List<Share> {
  List.filled_by(@shares.size, weir => @share(weir, month))
}

// Sets a weir's usual share.
pub fn Game.set_share(edit self, weir: Size, share: Share) {
  claim self == Game { ..old self, shares: (old @shares).with_item_at(weir, share) }

  @shares[weir] = share
}

// Gives a month its own share, or returns it to the usual one if that's none.
pub fn Game.set_own_share(edit self, weir: Size, month: Month, share: Share?) {
  claim self == Game { ..old self, own_shares: @own_shares }
  claim every at, months in @own_shares {
    every other, own in months {
      own == if at == weir and other == month { share } else { (old @own_shares)[at][other] }
    }
  }

  @own_shares[weir][month] = share
}

// The year that a pledge made now is for: this one until January is played, and then the next.
pub fn Game.pledge_year(self) -> Size {
  if @month == 0 { @past.size } else { @past.size + 1 }
}

// The pledges for `pledge_year`, which are the only ones that the player can change now.
pub fn Game.open_pledges(self) -> read Pledges { @pledges }

// After January these are the open pledges. In January they can't be changed, and there are some
// only if that month was taken back.
pub fn Game.next_years_pledges(self) -> read Pledges {
  if @month == 0 { @waiting_pledges } else { @pledges }
}

// Whether the year that a pledge would be for can still be played.
pub fn Game.has_year_to_plan(self) -> Bool {
  @status() is :playing and @pledge_year() < @chapter.years
}

pub fn Game.pledges_left(self) -> Int {
  pledges_a_year - @pledges.count(pledge => pledge is not none)
}

// Has a village promise a calendar for `pledge_year`, or releases it from its promise if that's
// none. Returns false if too many others have promised already.
pub fn Game.persuade(edit self, village: Size, calendar: Calendar?) -> Bool {
  require village < @current.farms.size

  claim result
    == (calendar is none or old @pledges[village] is not none or (old self).pledges_left() > 0)
  claim if result { @pledges[village] == calendar } else { self == old self }
  claim every other in 0..@pledges.size {
    if other != village { @pledges[other] == (old @pledges)[other] }
  }

  // It turns no weir and takes no time.
  claim self == Game { ..old self, pledges: @pledges, current: @current }

  // A year's calendars are fixed once it has begun.
  claim if @month > 0 { @current == old @current }

  if calendar is not none and @pledges[village] is none and @pledges_left() == 0 { return false }

  @pledges[village] = calendar
  if @month == 0 { @current = new_year(@chapter, @past, @pledges) }
  true
}

fn new_year(chapter: Chapter, past: [Year], pledges: Pledges) -> Year {
  before = past.last() else return Year.first(chapter, pledges)
  before.following(chapter.valley(), pledges)
}

// Returns where the water goes in a month of this year, if the plan stays as it is.
pub fn Game.flow(self, month: Month) -> Flow {
  claim result.comes_from(troubles_in(@chapter, @past.size).water_from_lake(@chapter.lake, month))
  claim @current.is_served_by(result, @chapter.valley(), @shares_in(month), month)

  // Each weir sends west the tenths that the plan gives, and all the rest east. This reads the plan
  // itself, so that it doesn't share a slip with the code that looks up a share.
  claim every at, weir in @chapter.valley().weirs {
    gauge = result.gauges[weir.site]
    gauge.to_west == gauge.arriving * (@own_shares[at][month] else @shares[at]) / 10
      and gauge.to_east == gauge.arriving - gauge.to_west
  }

  @current.flow(
    @valley(),
    @troubles(@past.size).water_from_lake(@chapter.lake, month),
    @shares_in(month),
    month,
  )
}

pub fn Game.verdict(self, year: Size) -> Verdict {
  Verdict.new(@past[year], @valley(), @troubles(year))
}

pub fn Game.had_festival(self, year: Size) -> Bool { earned_festival(@chapter, year, @past[year]) }

pub fn Game.festivals(self) -> Size { festivals(@chapter, @past) }

fn festivals(chapter: Chapter, past: [Year]) -> Size {
  List
    .filled_by(past.size, year => earned_festival(chapter, year, past[year]))
    .count(earned => earned)
}

fn earned_festival(chapter: Chapter, year: Size, record: Year) -> Bool {
  Verdict.new(record, chapter.valley(), troubles_in(chapter, year)).is_festival(chapter.goal())
}

pub type Status = playing | won | lost

pub fn Game.status(self) -> Status { status_after(@chapter, @past) }

// A valley is lost as soon as too few years are left to win it.
fn status_after(chapter: Chapter, past: [Year]) -> Status {
  missing = chapter.goal().festivals - festivals(chapter, past)
  if missing <= 0 { :won } else if missing > chapter.years - past.size { :lost } else { :playing }
}

// The last year that there's anything to show of. Once the game is over, the current one never
// begins.
pub fn Game.latest_year(self) -> Size {
  if @status() is :playing { @past.size } else { @past.size - 1 }
}

// Returns the valley that a new game begins in. Only a win leads on, and the last goes round again.
pub fn Game.next_chapter(self) -> Chapter {
  if @status() is not :won { return @chapter }
  if @chapter.is_last() { Chapter.all[0] } else { Chapter.all[Int(@chapter) + 1] }
}

pub fn Game.play_month(edit self) {
  require @status() is :playing

  // No village changes its calendar during a year, and no pledge is forgotten before it's kept.
  claim (if @month == 0 { @past.last() } else { @current }) is some(played)
    and played.has_plans_of(old @current)
  claim if old @month > 0 { @pledges == old @pledges }

  // A pledge binds its village for just one year, so January leaves only those for the next.
  claim if old @month == 0 { @pledges == old @waiting_pledges }
  claim @waiting_pledges.all(pledge => pledge is none)

  // Just one month passes, in the same valley, and the plan stays as it was, even at New Year.
  claim 12 * @past.size + @month == old (12 * @past.size + @month) + 1
  claim @chapter == old @chapter and @shares == old @shares and @own_shares == old @own_shares

  spec start = old self
  spec valley = start.valley()
  spec this_year = start.past.size

  // The rice grows on the water that reached it, and the pests mix with those of every neighbor.
  claim @year(this_year)
    .has_grown(start.current, valley, @troubles(this_year), start.month, start.flow(start.month))
  claim @year(this_year).has_bred(start.current, valley, @troubles(this_year), start.month)

  // New Year neither clears the pests nor adds to them.
  claim every at, farm in @current.farms { farm.pests == @year(this_year).farms[at].pests }

  // Water that doesn't arrive is missed: growing rice that gets none loses 30 baskets, or dies.
  claim every at, village in valley.villages {
    (before, after) = (start.current.farms[at].crop, @year(this_year).farms[at].crop)
    gauge = start.flow(start.month).gauges[village.site]
    if gauge.stop.need > 0 and gauge.arriving == 0 {
      after.lost_to_thirst >= before.lost_to_thirst + 30 or after.standing == 0
    }
  }

  (troubles, flow) = (@troubles(@past.size), @flow(@month))
  @current.work(@chapter.valley(), troubles, @month, flow)
  if @month == 0 {
    @pledges = replace(edit @waiting_pledges, no_pledges(@pledges.size))
  }

  if @month < 11 {
    @month += 1
  } else {
    @past.push(@current)
    proof one_festival_a_year(@chapter, old @past, @past)
    @current = new_year(@chapter, @past, @pledges)
    @month = 0
  }
}

// Takes back the last month, given the game as it was just before that was played. The plan and the
// pledges stay as they are now.
pub fn Game.take_back(edit self, before: Game) {
  require before.chapter == @chapter, before.past == @past, before.month + 1 == @month

  claim @current == before.current and @month == before.month and @past == old @past
  claim @chapter == old @chapter and @shares == old @shares and @own_shares == old @own_shares

  // No pledge is lost, or moves to another year.
  claim @next_years_pledges() == (old self).next_years_pledges()
  claim if @month == 0 { @pledges == before.pledges } else { @pledges == old @pledges }

  @current = before.current
  @month = before.month
  if @month == 0 { @waiting_pledges = replace(edit @pledges, before.pledges) }
}
