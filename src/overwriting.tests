// The running game never writes over a save that it can't read, or that something else put there.
// storage.tests tries the same rule on `SaveFile` alone, with a failure at each call to the disk.
import json
import server/scenarios { main_host, read_file, remove_file, write_file }
import ./calendar { month_names }
import ./game { Game }
import ./machine { on_machine, save_file, screen, start, type_until }
import ./player { to_next_year }

test "a save that can't be read is left alone" with scenarios {
  on_machine(() => {
    damaged = each("", "shopping list", `{"chapter":"oos"}`)
    write_file(save_file, damaged)
    game = start()
    expect game.wait_for_exit(1s) == 1 and game.terminal_output().contains("left as it is")
    expect read_file(save_file) == damaged
  })
}

test "a save with a harvest before any crop was ripe is left alone" with scenarios {
  on_machine(() => {
    var played = Game.new(:petanu)
    for _ in 0..13 { played.play_month() }
    edited = json.encode(played).replace(`"harvested":0`, `"harvested":200`)
    write_file(save_file, edited)
    game = start()
    expect game.wait_for_exit(1s) == 1
    expect game.terminal_output().contains("isn't a game that could have been played")
    expect read_file(save_file) == edited
  })
}

test "a campaign that's put in the folder during play isn't overwritten" with scenarios {
  on_machine(() => {
    game = start()
    type_until(game, "\r ", "February")
    other = json.encode(Game.new(:ayung))
    write_file(save_file, other)
    type_until(game, " ", "March")
    expect read_file(save_file) == other and screen(game).contains("Not saved")

    game.type_text("q")
    expect game.wait_for_exit(1s) == 1 and game.terminal_output().contains("weren't saved")
    expect read_file(save_file) == other
  })
}

fn copy_of_save() -> Text { read_file(save_file) else panic("nothing has been saved") }

test "a backup that's restored just after starting the valley again is left alone" with scenarios {
  on_machine(() => {
    game = start()
    type_until(game, "\r{to_next_year}   ", "April, year 2")
    backup = copy_of_save()
    type_until(game, "n\r\r", "January, year 1")
    write_file(save_file, backup)
    type_until(game, " ", "February")
    expect screen(game).contains("Not saved")

    game.type_text("q")
    expect game.wait_for_exit(1s) == 1 and read_file(save_file) == backup
    type_until(start(), "", "April, year 2")
  })
}

test "a backup that's restored one move later is left alone, until it's deleted" with scenarios {
  on_machine(() => {
    (key, shown, next, last) = each((" ", "March", "April", "May"), ("<", "8▲2", "March", "April"))
    game = start()
    type_until(game, "\r ", "February")
    backup = copy_of_save()
    type_until(game, key, shown)
    write_file(save_file, backup)
    type_until(game, " ", "{next}, year 1")
    expect screen(game).contains("Not saved") and read_file(save_file) == backup

    remove_file(save_file)
    type_until(game, " ", "{last}, year 1")
    expect month_names[json.decode_saved<Game>(copy_of_save()).month] == last
    expect not screen(game).contains("Not saved")
    game.type_text("q")
    expect game.wait_for_exit(1s) == 0
  })
}

test "a copy of just what the game last saved doesn't count as a replacement" with scenarios {
  on_machine(() => {
    game = start()
    type_until(game, "\r ", "February")
    backup = copy_of_save()
    type_until(game, " u", "February was taken back")
    write_file(save_file, backup)
    type_until(game, " ", "March")
    expect json.decode_saved<Game>(copy_of_save()).month == 2
    expect not screen(game).contains("Not saved")
    game.type_text("q")
    expect game.wait_for_exit(1s) == 0
  })
}

// Something that happens while a game is open. All but a move are done by someone else.
type Happening =
  | move
  | other_campaign
  | other_file(Text)
  | backup(saves_ago: u8)
  | removal
  | disk_full(Bool)

test "a move is saved just when there's room and that erases nothing of anyone else's" (
  happenings: [Happening; 8],
) with scenarios {
  on_machine(() => {
    var played = Game.new(:petanu), theirs: Text? = none, is_full = false, is_saved = true
    var saves = List<Text>()  // The latest is first.
    game = start()
    type_until(game, "\r", "January")
    for happening in happenings {
      match happening {
        :other_campaign => theirs = json.encode(Game.new(:oos))
        :other_file(contents) => theirs = contents
        :backup(saves_ago) => {
          if saves.is_empty() { continue }
          backup = saves[saves_ago % saves.size]
          write_file(save_file, backup)
          theirs = if backup == saves[0] { none } else { backup }
        }
        :removal => {
          remove_file(save_file)
          theirs = none
        }
        :disk_full(now) => {
          main_host().edit_disk((edit disk) => disk.free_bytes = if now { 0 } else { 1 << 30 })
          is_full = now
        }
        :move => {
          before = read_file(save_file)
          played.play_month()
          type_until(game, " ", "{month_names[played.month]}, year 1")
          is_saved = theirs is none and not is_full
          expect screen(game).contains("Not saved") == not is_saved
          expect read_file(save_file) == if is_saved { json.encode(played) } else { before }
          if is_saved { saves.insert(0, json.encode(played)) }
        }
      }

      if happening is :other_campaign | :other_file(_) and theirs is some(contents) {
        write_file(save_file, contents)
      }
    }

    game.type_text("q")
    expect game.wait_for_exit(1s)
      == if is_saved or (theirs is none and not is_full) { 0 } else { 1 }
    expect theirs is none or read_file(save_file) == theirs
  })
}
