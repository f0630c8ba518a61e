// How a game is written in a save, and checked when it's read back.
part of game

pub data Saved {
  chapter: Chapter,
  past: List<Year>,
  current: Year,
  month: Month,
  shares: List<Share>,
  // This is left out if no month has its own share, as in every save from before there were plans.
  own_shares: List<OwnShares>? = none,
  // As in a `Game`, these are this year's in January, and next year's after it.
  pledges: Pledges,
  // This is left out unless January was taken back with a pledge for next year.
  waiting_pledges: Pledges? = none,
}

pub Game is Json { is_saved = true }

pub Game is StandIn {
  rejection = "isn't a game that could have been played"

  fn stand_in(self) -> Saved {
    Saved {
      chapter: @chapter,
      past: @past,
      current: @current,
      month: @month,
      shares: @shares,
      own_shares: if @own_shares == no_own_shares(@shares.size) { none } else { @own_shares },
      pledges: @pledges,
      waiting_pledges: if @waiting_pledges == no_pledges(@pledges.size) {
        none
      } else {
        @waiting_pledges
      },
    }
  }

  fn from_stand_in(take saved: Saved) -> Game? {
    // Each of these checks one group of the claims on `Game`. The sizes come first, since the
    // others rely on them.
    could_have_been_played = saved.fits_valley()
      and saved.keeps_rules_of_pledges()
      and saved.keeps_rules_of_copying()
      and saved.has_rice_as_planted()
      and saved.stops_when_valley_ends()
    if not could_have_been_played { return none }

    Saved {
      chapter,
      past,
      current,
      month,
      shares,
      own_shares: planned,
      pledges,
      waiting_pledges: waiting,
    } = take saved

    own_shares = planned else no_own_shares(shares.size)
    waiting_pledges = waiting else no_pledges(pledges.size)
    Game { chapter, past, current, month, shares, own_shares, pledges, waiting_pledges }
  }
}

fn Saved.fits_valley(self) -> Bool {
  valley = @chapter.valley()
  @shares.size == valley.weirs.size
    and (@own_shares is not some(planned) or planned.size == valley.weirs.size)
    and @pledges.size == valley.villages.size
    and (@waiting_pledges is not some(waiting) or waiting.size == valley.villages.size)
    and @current.farms.size == valley.villages.size
    and @past.all(year => year.farms.size == valley.villages.size)
}

fn Saved.keeps_rules_of_pledges(self) -> Bool {
  may_wait = if @month == 0 { pledges_a_year } else { 0 }
  @pledges.count(pledge => pledge is not none) <= pledges_a_year
    and (@waiting_pledges is not some(waiting)
      or waiting.count(pledge => pledge is not none) <= may_wait)
    and @current.persuaded() <= pledges_a_year
    and @past.all(year => year.persuaded() <= pledges_a_year)
    and (@month > 0 or @current.honors(@pledges))
}

fn Saved.keeps_rules_of_copying(self) -> Bool {
  (@past.first() else @current).keeps_tradition(@chapter.valley())
    and every at in 1..@past.size { @past[at].follows(@past[at - 1], @chapter.valley()) }
    and (@past.last() is not some(before) or @current.follows(before, @chapter.valley()))
}

fn Saved.has_rice_as_planted(self) -> Bool {
  @current.is_grown_for(@month, troubles_in(@chapter, @past.size))
    and every at, year in @past { year.is_grown_for(12, troubles_in(@chapter, at)) }
}

fn Saved.stops_when_valley_ends(self) -> Bool {
  @past.size <= @chapter.years
    and festivals(@chapter, @past) <= @chapter.goal().festivals
    and every year in 0..@past.size { status_after(@chapter, @past[..year]) is :playing }
    and (@month == 0 or status_after(@chapter, @past) is :playing)
}
