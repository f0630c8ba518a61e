// What a save holds: any game is read back as it was, so are the saves of earlier releases, and one
// that play couldn't have led to is refused.
import ./app { App }
import ./crop { Crop }
import ./player { press }
import ./priest { every_month, finish_year, play_to_end }
import ./screens { expect_outcome, squeezed }

test "any game that's played can be saved and read back" (chapter: Chapter, moves: List<Move>) {
  var game = Game.new(chapter)
  for move in moves { game.make(move) }
  expect json.try_decode<Game>(json.encode(game)) == game
}

test "a game that has been won can be saved and read back" {
  var game = Game.new(each(Chapter.all))
  play_to_end(edit game)
  expect json.try_decode<Game>(json.encode(game)) == game
}

test "a game can be saved and read back in every month of every year" {
  for game in every_month(each(Chapter.all)) {
    expect json.try_decode<Game>(json.encode(game)) == game
  }
}

// The first release wrote this, in June of year 2, with one pledge kept and another to come.
const sample: Str = embed "samples/campaign.json"

test "a save from the first release is read, and nothing in it is lost" {
  game = json.decode_saved<Game>(sample)
  expect (game.past.size, game.month, game.pledges[1]) == (1, 5, :late)
  expect json.encode(game) == sample
}

test "a save from before there were plans has no month with its own share" {
  game = json.decode_saved<Game>(sample)
  expect game.own_shares.map(months => months.count(own => own is none)) == [12, 12]
}

// The release before plans wrote this, in the Ayung's first January.
const ayung_save: Str = embed "samples/ayung.json"

test "a save from before there were plans shows all the Ayung's weirs and villages" {
  var app = App.new(json.decode_saved<Game>(ayung_save))
  expect app.game == Game.new(:ayung)
  grid = squeezed(press(edit app, "\rw").replace("[ 5 ]", " 5 "))
  for name in ["Ulun Danu", "Pucak Mangu", "Air Jeruk", "Kedewatan"] {
    expect grid.contains("{name}{" 5".repeat(13)} ")
  }

  foreseen = press(edit app, "f")
  expect_outcome(foreseen, 117, "Kesiman", 56)
  for village in app.game.valley().villages { expect foreseen.contains("\n{village.name} ") }
  expect press(edit app, each("w", "f"), (79, 24)).contains("Needs 80 by 24")
}

test "a saved plan needs twelve months for each weir, and shares from 0 to 10" {
  var game = Game.new(:petanu)
  game.set_own_share(0, 0, 3)
  saved = json.encode(game)
  expect json.try_decode<Game>(saved) == game
  expect json.try_decode<Game>(saved.replace("[[3,", each("[[", "[[3,3,", "[[11,", "[[-1,")))
    is none
}

// Returns the sample once for each number in it, with just that one replaced.
fn edits(number: Int) -> List<Text> {
  var edited = List<Text>()
  for start in 1..sample.size {
    if sample[start].is_digit() and not sample[start - 1].is_digit() {
      end = sample.skip(start, ascii_set("0123456789"))
      edited.push("{sample[..start]}{number}{sample[end..]}")
    }
  }

  edited
}

test "a save with any number changed is refused, or can be shown, played out and saved again" {
  for text in edits(each(0, 3, 11, 200, 65_535)) {
    var app = App.new(json.try_decode<Game>(text) else continue)
    expect not press(edit app, "\th\rr\r[").contains("…")
    while app.game.status() is :playing { app.game.play_month() }
    expect json.try_decode<Game>(json.encode(app.game)) == app.game
  }
}

test "a save that breaks the rules is refused" {
  var game = Game.new(:petanu)
  finish_year(edit game)
  game.play_month()
  var saved = game.stand_in()
  match each(0..10) {
    0 => saved.chapter = :oos
    1 => saved.shares.clear()
    2 => saved.pledges = List.filled(8, :late)
    3 => saved.current.farms[1].plan.calendar = :nonstop
    4 => saved.past[0].farms[3].crop.harvested -= 1
    5 => saved.past[0].farms[0].plan.reason = :unbeaten
    6 => saved.current.farms[0].crop.standing = 65_535
    7 => saved.own_shares = no_own_shares(1)
    8 => saved.own_shares = no_own_shares(3)
    else => saved.past.clear()
  }

  expect Game.from_stand_in(saved) is none
}

test "a save has pledges waiting only in January, and for at most three of its villages" {
  january = Game.new(:petanu)
  var game = copy january
  game.play_month()
  for village in 0..3 { expect game.persuade(village, :late) }
  february = game.stand_in()
  game.take_back(january)
  expect json.try_decode<Game>(json.encode(game)) == game

  four = february.pledges[..7] + [february.pledges[0]]
  edited = each(
    Saved { ..february, waiting_pledges: february.pledges },
    Saved { ..game.stand_in(), waiting_pledges: four },
    Saved { ..game.stand_in(), waiting_pledges: no_pledges(7) },
    Saved { ..game.stand_in(), waiting_pledges: no_pledges(9) },
  )
  expect Game.from_stand_in(edited) is none
}

// Sebatu plants Middle, so in February it's bare, and in March its first crop is standing.
test "a save with rice that couldn't have grown by its month is refused" {
  games = every_month(:petanu)
  (month, rice) = each(
    (12, Crop { lost_to_pests: 1 }),
    (13, Crop { harvested: 200 }),
    (14, Crop { standing: 100, harvested: 200 }),
    (14, Crop { harvested: 100 }),
    (14, Crop { standing: 101 }),
    (14, Crop { standing: 99 }),
    (17, Crop { standing: 100 }),
    (20, Crop { standing: 99, harvested: 101 }),
    (20, Crop { standing: 101, harvested: 99 }),
  )
  var saved = games[month].stand_in()
  sebatu = saved.current.farms[0].plan.calendar
  expect sebatu is :middle and Game.from_stand_in(saved) is not none
  saved.current.farms[0].crop = rice
  expect Game.from_stand_in(saved) is none
}

test "a save with a past that couldn't have happened is refused" {
  var game = Game.new(:petanu)
  finish_year(edit game)
  var saved = game.stand_in()
  match each(0..3) {
    0 => saved.past[0].farms[0].crop.lost_to_thirst += 1
    1 => saved.past[0].farms[0].crop.lost_to_pests -= 1
    else => {
      saved = Game.new(:petanu).stand_in()
      saved.current.farms[0].plan.calendar = :late
    }
  }

  expect Game.from_stand_in(saved) is none
}

// Plays a month by the rules, whether or not the valley has ended.
fn Saved.play_on(edit self) {
  (valley, troubles) = (@chapter.valley(), troubles_in(@chapter, @past.size))
  from_lake = troubles.water_from_lake(@chapter.lake, @month)
  flow = @current.flow(valley, from_lake, @shares, @month)
  @current.work(valley, troubles, @month, flow)
  @month = (@month + 1) % 12
  if @month == 0 {
    @past.push(@current)
    @current = @current.following(valley, @pledges)
  }
}

test "a save from February of the year after a valley's last is refused" {
  var saved = priest.finished(:petanu).stand_in()
  saved.play_on()
  expect Game.from_stand_in(saved) is none
}

test "a save is refused if any month was played after its valley ended, however that was" {
  chapter = each(Chapter.all)
  var game = Game.new(chapter)
  match each(0..3) {
    0 => play_to_end(edit game)
    1 => game = priest.finished(chapter)
    else => while game.status() is :playing { game.play_month() }
  }

  var saved = game.stand_in()
  expect Game.from_stand_in(saved) == game

  // With the weirs shut on one side, these years earn no festival that would give them away.
  saved.shares = List.filled(saved.shares.size, 0)
  for _ in 0..25 {
    saved.play_on()
    expect Game.from_stand_in(saved) is none
  }
}
