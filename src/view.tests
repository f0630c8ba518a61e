// Any keys, through all the pages and dialogs. Each of those has a file for its own tests.
import ./chapter { Chapter }
import ./player { keys_for, playing, press }

test "no keys can break the game or its screen" (chapter: Chapter, choices: [u8; 24]) {
  var app = playing(chapter)
  keys = keys_for(choices)
  expect not press(edit app, keys).contains("…")
}
