// A game in one valley, and the player's moves. It knows nothing about the screen.
import ./calendar { Month }
import ./chapter { Chapter }
import ./river { Flow, Share }
import ./valley { Valley }
import ./year { Year }

pub type Game {
  pub readonly chapter: Chapter,
  pub readonly past: List<Year> = [],
  pub readonly current: Year,
  // The month that will be played next.
  pub readonly month: Month = 0,
  pub readonly shares: List<Share>,
}
  claim @shares.size == @chapter.valley().weirs.size
  claim @current.farms.size == @chapter.valley().villages.size
  claim every year in @past { year.farms.size == @current.farms.size }

pub fn Game.new(chapter: Chapter) -> Game {
  shares = chapter.valley().weirs.map(weir => weir.first_share)
  Game { chapter, current: Year.first(chapter), shares }
}

pub fn Game.valley(self) -> read Valley { @chapter.valley() }

pub fn Game.set_share(edit self, weir: Size, share: Share) { @shares[weir] = share }

// Returns where the water goes in a month of this year, if the weirs stay as they are.
pub fn Game.flow(self, month: Month) -> Flow {
  @current.flow(@valley(), @chapter.water_from_lake(month), @shares, month)
}

pub fn Game.play_month(edit self) {
  valley = @chapter.valley()
  flow = @flow(@month)
  @current.work(valley, @month, flow)
  if @month < 11 {
    @month += 1
    return
  }

  next = @current.following(valley)
  @past.push(replace(edit @current, next))
  @month = 0
}
