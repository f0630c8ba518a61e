import ./app { App }
import ./screens { press }

// The first release wrote this, in June of year 2, with one pledge kept and another to come.
const sample: Str = embed "samples/campaign.json"

test "a save from the first release is read, and nothing in it is lost" {
  game = json.decode_saved<Game>(sample)
  expect (game.past.size, game.month, game.pledges[1]) == (1, 5, :late)
  expect json.encode(game) == sample
}

test "a save from before there were plans has no month with its own share" {
  game = json.decode_saved<Game>(sample)
  expect game.own_shares.map(months => months.count(own => own is none)) == [12, 12]
}

test "a saved plan needs twelve months for each weir, and shares from 0 to 10" {
  var game = Game.new(:petanu)
  game.set_own_share(0, 0, 3)
  saved = json.encode(game)
  expect json.try_decode<Game>(saved) == game
  expect json.try_decode<Game>(saved.replace("[[3,", each("[[", "[[3,3,", "[[11,", "[[-1,")))
    is none
}

// Returns the sample once for each number in it, with just that one replaced.
fn edits(number: Int) -> List<Text> {
  var edited = List<Text>()
  for start in 1..sample.size {
    if sample[start].is_digit() and not sample[start - 1].is_digit() {
      end = sample.skip(start, ascii_set("0123456789"))
      edited.push("{sample[..start]}{number}{sample[end..]}")
    }
  }

  edited
}

test "a save with any number changed is refused, or can be shown, played out and saved again" {
  for text in edits(each(0, 3, 11, 200, 65_535)) {
    var app = App.new(json.try_decode<Game>(text) else continue)
    expect not press(edit app, "\th\rr\r[").contains("…")
    while app.game.status() is :playing { app.game.play_month() }
    expect json.try_decode<Game>(json.encode(app.game)) == app.game
  }
}
