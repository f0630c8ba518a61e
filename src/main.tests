// These tests run the real main on a simulated machine.
import json
import server/scenarios {
  HostProcess, becomes_true, main_host, read_file, remove_file, run_command, set_disk_fault,
  start_command, write_file,
}
import ./calendar { month_names }
import ./machine { frame, on_machine, save_file, screen, start, type_until }
import ./player { ctrl_c, escape, right, to_next_year, up }
import ./screens { Cell, cells, expect_outcome, hue, row_of, shows, terrace_cells }

test "a campaign comes back as it was left, however the program ended" with scenarios {
  on_machine(() => {
    first = start()
    type_until(first, "", "Valley 1 of 3")
    type_until(first, "\r>>>y", "Year 1 in the Petanu")
    type_until(first, "\r \tp3{up}", "February, year 2")
    last_seen = screen(first)
    match each(0..4) {
      0 => first.type_text("q")
      1 => first.type_text(ctrl_c)
      2 => first.signal(:term)
      else => first.signal(:kill)
    }

    expect first.wait_for_exit(10s) is not none
    second = start()
    type_until(second, "", "February, year 2")
    expect screen(second) == last_seen and last_seen.contains("4▲6") and last_seen.contains("★L")
  })
}

test "each kind of move is saved by itself, as soon as it's made" with scenarios {
  on_machine(() => {
    var played = Game.new(:petanu)
    game = start()
    type_until(game, "\r>", "6▲4")
    played.set_share(0, 6)
    expect read_file(save_file) == json.encode(played)

    type_until(game, "\tp3", "will plant Late")
    expect played.persuade(0, :late) and read_file(save_file) == json.encode(played)

    type_until(game, " ", "February")
    played.play_month()
    expect read_file(save_file) == json.encode(played)

    type_until(game, "w>", "[ 5*]")
    played.set_own_share(0, 1, 5)
    expect read_file(save_file) == json.encode(played)

    type_until(game, "0", "[ 6 ]")
    played.set_own_share(0, 1, none)
    expect read_file(save_file) == json.encode(played)

    type_until(game, "\rn\r", "Valley 1 of 3")
    expect read_file(save_file) == json.encode(Game.new(:petanu))
  })
}

test "a plan lasts through a restart and New Year, until the valley is begun again" with scenarios {
  on_machine(() => {
    first = start()
    type_until(first, "\rw>>>>{right}>>\r   ", "April")
    first.type_text("q")
    expect first.wait_for_exit(1s) == 0

    game = start()
    type_until(game, "w", "Water plan")
    expect row_of(screen(game), "Tirta") == "Tirta Empul 7 3* 5* 7 [ 7 ]" + " 7".repeat(8)
    type_until(game, "f", "If you change nothing more")
    expect_outcome(screen(game), 128, "Bedulu", 73)
    foreseen = screen(game)
    type_until(game, "\ry", "Year 1 in the Petanu")
    expect screen(game).lines()[1..22] == foreseen.lines()[2..23]

    type_until(game, "\rw", "Water plan")
    expect row_of(screen(game), "Tirta") == "Tirta Empul 7 [ 3*] 5*" + " 7".repeat(10)
    type_until(game, "f", "Forecast for year 2 in")
    expect_outcome(screen(game), 115, "Mas", 64)

    type_until(game, "\rn\r\rw", "Water plan")
    expect row_of(screen(game), "Tirta") == "Tirta Empul 7 [ 7 ]" + " 7".repeat(11)
    type_until(game, "f", "Forecast for year 1 in")
    expect_outcome(screen(game), 122, "Bedulu", 39)
  })
}

test "taking back a month is saved, and taking back nothing isn't" with scenarios {
  on_machine(() => {
    game = start()
    type_until(game, "\r u", "January was taken back")
    expect read_file(save_file) == json.encode(Game.new(:petanu))
    if each(false, true) {
      type_until(game, to_next_year.repeat(3), "start the Petanu again")
    }

    // A save that's written again would come back.
    remove_file(save_file)
    type_until(game, "u", "nothing to take back")
    game.type_text("q")
    expect game.wait_for_exit(1s) == 0 and read_file(save_file) is none
  })
}

test "only the months played since the program started can be taken back" with scenarios {
  on_machine(() => {
    first = start()
    type_until(first, "\r    u", "April was taken back")
    first.type_text("q")
    expect first.wait_for_exit(1s) == 0

    game = start()
    type_until(game, "", "April, year 1")
    type_until(game, "u", "nothing to take back: last month was played in an earlier sitting.")
    expect screen(game).contains("April, year 1")
    type_until(game, "  wufu?u\r" + "\t".repeat(9) + "pu", "Persuade Bedulu")
    type_until(game, "p", "June, year 1")
    type_until(game, "uuu", "nothing to take back")
    expect screen(game).contains("April, year 1")
  })
}

test "both years' pledges last through a restart in a January that was taken back" with scenarios {
  on_machine(() => {
    first = start()
    type_until(first, "\r\tp2 p3", "will plant Late in year 2")
    february = read_file(save_file)
    type_until(first, "u", "January was taken back")
    first.signal(:kill)
    expect first.wait_for_exit(1s) is not none

    game = start()
    type_until(game, "\t", "Sebatu  12 fields")
    expect screen(game).contains("January, year 1")
    expect screen(game).contains("★M") and screen(game).contains("Pledged Late next year")
    type_until(game, " ", "February")
    expect read_file(save_file) == february
  })
}

test "looking ahead neither makes a save nor changes one" with scenarios {
  on_machine(() => {
    // A save that's written again would lose its last newline.
    if each(false, true) { write_file(save_file, json.encode(Game.new(:petanu)) + "\n") }
    before = read_file(save_file)
    game = start()
    type_until(game, "\rf", "Forecast for year 1")
    type_until(game, " yw y", "Water plan")
    type_until(game, escape, "January, year 1")
    type_until(game, "\tp", "What each choice would bring")
    game.type_text("pq")
    expect game.wait_for_exit(1s) == 0 and read_file(save_file) == before
  })
}

test "q is a success, and Ctrl-C isn't" with scenarios {
  on_machine(() => {
    (key, code) = each(("q", 0), (ctrl_c, 130))
    game = start()
    type_until(game, "", "Valley 1 of 3")
    game.type_text(key)
    expect game.wait_for_exit(1s) == code
  })
}

test "a second copy can't play the same campaign" with scenarios {
  on_machine(() => {
    copies = [start(), start()]
    expect becomes_true(1s, () => copies.count(game => game.exit_code() == 1) == 1)
    for game in copies {
      if game.exit_code() is none {
        type_until(game, "\r ", "February")
      } else {
        expect game.terminal_output().contains("already being played")
      }
    }
  })
}

test "a save that can't be read is left alone" with scenarios {
  on_machine(() => {
    damaged = each("", "shopping list", `{"chapter":"oos"}`)
    write_file(save_file, damaged)
    game = start()
    expect game.wait_for_exit(1s) == 1 and game.terminal_output().contains("left as it is")
    expect read_file(save_file) == damaged
  })
}

test "a save with a harvest before any crop was ripe is left alone" with scenarios {
  on_machine(() => {
    var played = Game.new(:petanu)
    for _ in 0..13 { played.play_month() }
    edited = json.encode(played).replace(`"harvested":0`, `"harvested":200`)
    write_file(save_file, edited)
    game = start()
    expect game.wait_for_exit(1s) == 1
    expect game.terminal_output().contains("isn't a game that could have been played")
    expect read_file(save_file) == edited
  })
}

test "a campaign that's put in the folder during play isn't overwritten" with scenarios {
  on_machine(() => {
    game = start()
    type_until(game, "\r ", "February")
    other = json.encode(Game.new(:ayung))
    write_file(save_file, other)
    type_until(game, " ", "March")
    expect read_file(save_file) == other and screen(game).contains("Not saved")

    game.type_text("q")
    expect game.wait_for_exit(1s) == 1 and game.terminal_output().contains("weren't saved")
    expect read_file(save_file) == other
  })
}

fn copy_of_save() -> Text { read_file(save_file) else panic("nothing has been saved") }

test "a backup that's restored just after starting the valley again is left alone" with scenarios {
  on_machine(() => {
    game = start()
    type_until(game, "\r{to_next_year}   ", "April, year 2")
    backup = copy_of_save()
    type_until(game, "n\r\r", "January, year 1")
    write_file(save_file, backup)
    type_until(game, " ", "February")
    expect screen(game).contains("Not saved")

    game.type_text("q")
    expect game.wait_for_exit(1s) == 1 and read_file(save_file) == backup
    type_until(start(), "", "April, year 2")
  })
}

test "a backup that's restored one move later is left alone, until it's deleted" with scenarios {
  on_machine(() => {
    (key, shown, next, last) = each((" ", "March", "April", "May"), ("<", "8▲2", "March", "April"))
    game = start()
    type_until(game, "\r ", "February")
    backup = copy_of_save()
    type_until(game, key, shown)
    write_file(save_file, backup)
    type_until(game, " ", "{next}, year 1")
    expect screen(game).contains("Not saved") and read_file(save_file) == backup

    remove_file(save_file)
    type_until(game, " ", "{last}, year 1")
    expect month_names[json.decode_saved<Game>(copy_of_save()).month] == last
    expect not screen(game).contains("Not saved")
    game.type_text("q")
    expect game.wait_for_exit(1s) == 0
  })
}

test "a copy of just what the game last saved doesn't count as a replacement" with scenarios {
  on_machine(() => {
    game = start()
    type_until(game, "\r ", "February")
    backup = copy_of_save()
    type_until(game, " u", "February was taken back")
    write_file(save_file, backup)
    type_until(game, " ", "March")
    expect json.decode_saved<Game>(copy_of_save()).month == 2
    expect not screen(game).contains("Not saved")
    game.type_text("q")
    expect game.wait_for_exit(1s) == 0
  })
}

// Types the keys on a terminal of 60 by 18, and waits for it to show the text and the warning.
fn type_until_small(game: HostProcess, keys: Str, expected: Str) {
  game.type_text(keys)
  expect becomes_true(5s, () => {
    shown = screen(game, 60, 18)
    shown.contains(expected) and shown.contains("Needs 80 by 24")
  })
}

fn start_small() -> HostProcess {
  game = start()
  game.resize(60, 18)
  type_until_small(game, "", "Valley 1 of 3")
  game
}

test "the warning comes and goes as the terminal is resized, with no key pressed" with scenarios {
  on_machine(() => {
    game = start_small()
    type_until_small(game, "\r ", "February")

    game.resize(80, 24)
    type_until(game, "", "? help  q quit")
    expect screen(game).contains("February") and not screen(game).contains("Needs 80 by 24")

    game.resize(60, 18)
    type_until_small(game, "", "February")
  })
}

test "a small terminal saves its moves, and says so if it can't" with scenarios {
  on_machine(() => {
    var played = Game.new(:petanu)
    game = start_small()
    type_until_small(game, "\r ", "February")
    played.play_month()
    expect read_file(save_file) == json.encode(played)

    write_file(save_file, "shopping list")
    type_until_small(game, " ", "Not saved")
  })
}

// Something that happens while a game is open. All but a move are done by someone else.
type Happening =
  | move
  | other_campaign
  | other_file(Text)
  | backup(saves_ago: u8)
  | removal
  | disk_full(Bool)

test "a move is saved just when there's room and that erases nothing of anyone else's" (
  happenings: [Happening; 8],
) with scenarios {
  on_machine(() => {
    var played = Game.new(:petanu), theirs: Text? = none, is_full = false, is_saved = true
    var saves = List<Text>()  // The latest is first.
    game = start()
    type_until(game, "\r", "January")
    for happening in happenings {
      match happening {
        :other_campaign => theirs = json.encode(Game.new(:oos))
        :other_file(contents) => theirs = contents
        :backup(saves_ago) => {
          if saves.is_empty() { continue }
          backup = saves[saves_ago % saves.size]
          write_file(save_file, backup)
          theirs = if backup == saves[0] { none } else { backup }
        }
        :removal => {
          remove_file(save_file)
          theirs = none
        }
        :disk_full(now) => {
          main_host().edit_disk((edit disk) => disk.free_bytes = if now { 0 } else { 1 << 30 })
          is_full = now
        }
        :move => {
          before = read_file(save_file)
          played.play_month()
          type_until(game, " ", "{month_names[played.month]}, year 1")
          is_saved = theirs is none and not is_full
          expect screen(game).contains("Not saved") == not is_saved
          expect read_file(save_file) == if is_saved { json.encode(played) } else { before }
          if is_saved { saves.insert(0, json.encode(played)) }
        }
      }

      if happening is :other_campaign | :other_file(_) and theirs is some(contents) {
        write_file(save_file, contents)
      }
    }

    game.type_text("q")
    expect game.wait_for_exit(1s)
      == if is_saved or (theirs is none and not is_full) { 0 } else { 1 }
    expect theirs is none or read_file(save_file) == theirs
  })
}

// A save can fail after its file is in place, and the game still has to know that file as its own.
test "saving goes on once a failing disk has recovered, wherever it failed" with scenarios {
  on_machine(() => {
    var played = Game.new(:petanu)
    game = start()
    type_until(game, "\r ", "February")
    for month in ["March", "April"] {
      set_disk_fault(:error_after(each(0, 1)))
      type_until(game, " ", month)
      expect screen(game).contains("Not saved")
      set_disk_fault(:ok)
    }

    type_until(game, " ", "May, year 1")
    for _ in 0..4 { played.play_month() }
    expect read_file(save_file) == json.encode(played) and not screen(game).contains("Not saved")
  })
}

test "a full disk is reported, and the moves are saved once there's room" with scenarios {
  on_machine(() => {
    game = start()
    type_until(game, "\r ", "February")
    main_host().edit_disk((edit disk) => disk.free_bytes = 0)
    type_until(game, " ", "Not saved")

    has_room = each(false, true)
    if has_room {
      main_host().edit_disk((edit disk) => disk.free_bytes = 1 << 30)
    }

    game.type_text("q")
    expect game.wait_for_exit(1s) == if has_room { 0 } else { 1 }
    expect game.terminal_output().contains("weren't saved") == not has_room
    type_until(start(), "", if has_room { "March, year 1" } else { "February, year 1" })
  })
}

test "a crash or a failing disk leaves a month that was really played" with scenarios {
  on_machine(() => {
    var played = Game.new(:petanu), saves = List<Text>()
    for _ in 0..3 {
      played.play_month()
      saves.push(json.encode(played))
    }

    write_file(save_file, saves[0])
    simulate(() => {
      game = start()
      game.type_text("  q")
      _ = game.wait_for_exit(10s)
    })

    expect read_file(save_file) is some(saved) and saves.has(saved)
  })
}

test "the campaign is kept under the home folder unless another is named" with scenarios {
  on_machine(settings: ["HOME=/home/ayu"], () => {
    type_until(start_command("", has_terminal: true), "\r ", "February")
    expect read_file("/home/ayu/.local/share/terraces/campaign.json") is not none
  })
}

test "it says so if there's no terminal" with scenarios {
  on_machine(() => {
    outcome = run_command("--saves saves")
    expect outcome.exit_code == 1 and outcome.stderr.contains("can't use the terminal")
  })
}

const stage_marks: [Char; 5] = ['≈', ',', '"', '¥', '.']

// Returns a terrace in the Petanu, in the colors that the terminal was sent.
fn terrace_of(game: HostProcess, name: Str) -> List<Cell> {
  petanu = Game.new(:petanu)
  terrace_cells(cells(frame(game)), petanu, petanu.valley().village_named(name))
}

test "with 16 colors, the marks can be seen in the picture, on the map and in the legend"
    with scenarios {
  on_machine(settings: [each("TERM=xterm", "TERM=linux")], () => {
    game = start()
    type_until(game, "", "Valley 1 of 3")
    picture = cells(frame(game))[13..].join([])
    expect stage_marks.all(mark => shows(picture, mark))

    type_until(game, "\r ", "February")
    for name in ["Sebatu", "Pejeng", "Mas", "Bedulu"] { expect shows(terrace_of(game, name), ',') }
    for name in ["Kedisan", "Pujung"] { expect shows(terrace_of(game, name), '.') }
    legend = cells(frame(game))[22]
    expect stage_marks.all(mark => shows(legend, mark))
  })
}

test "with 16 colors, a warning stands out from fallow fields, and pests can be seen"
    with scenarios {
  on_machine(settings: [each("TERM=xterm", "TERM=linux")], () => {
    game = start()
    type_until(game, "\r    ", "May, year 1")
    for name in ["Sebatu", "Bedulu"] {
      terrace = terrace_of(game, name)
      (field, warning) = (terrace[0], terrace[4])
      expect (field.mark, warning.mark) == ('.', '*')
      expect hue(field.style.background) != hue(warning.style.background)
    }

    type_until(game, "mm", "100% is a plague")
    expect "*24%".char_list().all(mark => shows(terrace_of(game, "Sebatu"), mark))
    expect "_10%".char_list().all(mark => shows(terrace_of(game, "Petulu"), mark))
  })
}
