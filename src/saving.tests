// Every move is saved, nothing else is, and a campaign comes back after a quit, a kill or a failing
// disk. Saves that mustn't be written over are in overwriting.tests.
import json
import server/scenarios { main_host, read_file, set_disk_fault, write_file }
import ./game { Game }
import ./machine { on_machine, save_file, screen, start, type_until }
import ./player { ctrl_c, escape, right, up }
import ./screens { expect_outcome, row_of }

test "a campaign comes back as it was left, however the program ended" with scenarios {
  on_machine(() => {
    first = start()
    type_until(first, "", "Valley 1 of 3")
    type_until(first, "\r>>>y", "Year 1 in the Petanu")
    type_until(first, "\r \tp3{up}", "February, year 2")
    last_seen = screen(first)
    match each(0..4) {
      0 => first.type_text("q")
      1 => first.type_text(ctrl_c)
      2 => first.signal(:term)
      else => first.signal(:kill)
    }

    expect first.wait_for_exit(10s) is not none
    second = start()
    type_until(second, "", "February, year 2")
    expect screen(second) == last_seen and last_seen.contains("4▲6") and last_seen.contains("★L")
  })
}

test "each kind of move is saved by itself, as soon as it's made" with scenarios {
  on_machine(() => {
    var played = Game.new(:petanu)
    game = start()
    type_until(game, "\r>", "6▲4")
    played.set_share(0, 6)
    expect read_file(save_file) == json.encode(played)

    type_until(game, "\tp3", "will plant Late")
    expect played.persuade(0, :late) and read_file(save_file) == json.encode(played)

    type_until(game, " ", "February")
    played.play_month()
    expect read_file(save_file) == json.encode(played)

    type_until(game, "w>", "[ 5*]")
    played.set_own_share(0, 1, 5)
    expect read_file(save_file) == json.encode(played)

    type_until(game, "0", "[ 6 ]")
    played.set_own_share(0, 1, none)
    expect read_file(save_file) == json.encode(played)

    type_until(game, "\rn\r", "Valley 1 of 3")
    expect read_file(save_file) == json.encode(Game.new(:petanu))
  })
}

test "a plan lasts through a restart and New Year, until the valley is begun again" with scenarios {
  on_machine(() => {
    first = start()
    type_until(first, "\rw>>>>{right}>>\r   ", "April")
    first.type_text("q")
    expect first.wait_for_exit(1s) == 0

    game = start()
    type_until(game, "w", "Water plan")
    expect row_of(screen(game), "Tirta") == "Tirta Empul 7 3* 5* 7 [ 7 ]" + " 7".repeat(8)
    type_until(game, "f", "If you change nothing more")
    expect_outcome(screen(game), 128, "Bedulu", 73)
    foreseen = screen(game)
    type_until(game, "\ry", "Year 1 in the Petanu")
    expect screen(game).lines()[1..22] == foreseen.lines()[2..23]

    type_until(game, "\rw", "Water plan")
    expect row_of(screen(game), "Tirta") == "Tirta Empul 7 [ 3*] 5*" + " 7".repeat(10)
    type_until(game, "f", "Forecast for year 2 in")
    expect_outcome(screen(game), 115, "Mas", 64)

    type_until(game, "\rn\r\rw", "Water plan")
    expect row_of(screen(game), "Tirta") == "Tirta Empul 7 [ 7 ]" + " 7".repeat(11)
    type_until(game, "f", "Forecast for year 1 in")
    expect_outcome(screen(game), 122, "Bedulu", 39)
  })
}

test "looking ahead neither makes a save nor changes one" with scenarios {
  on_machine(() => {
    // A save that's written again would lose its last newline.
    if each(false, true) { write_file(save_file, json.encode(Game.new(:petanu)) + "\n") }
    before = read_file(save_file)
    game = start()
    type_until(game, "\rf", "Forecast for year 1")
    type_until(game, " yw y", "Water plan")
    type_until(game, escape, "January, year 1")
    type_until(game, "\tp", "What each choice would bring")
    game.type_text("pq")
    expect game.wait_for_exit(1s) == 0 and read_file(save_file) == before
  })
}

// A save can fail after its file is in place, and the game still has to know that file as its own.
test "saving goes on once a failing disk has recovered, wherever it failed" with scenarios {
  on_machine(() => {
    var played = Game.new(:petanu)
    game = start()
    type_until(game, "\r ", "February")
    for month in ["March", "April"] {
      set_disk_fault(:error_after(each(0, 1)))
      type_until(game, " ", month)
      expect screen(game).contains("Not saved")
      set_disk_fault(:ok)
    }

    type_until(game, " ", "May, year 1")
    for _ in 0..4 { played.play_month() }
    expect read_file(save_file) == json.encode(played) and not screen(game).contains("Not saved")
  })
}

test "a full disk is reported, and the moves are saved once there's room" with scenarios {
  on_machine(() => {
    game = start()
    type_until(game, "\r ", "February")
    main_host().edit_disk((edit disk) => disk.free_bytes = 0)
    type_until(game, " ", "Not saved")

    has_room = each(false, true)
    if has_room {
      main_host().edit_disk((edit disk) => disk.free_bytes = 1 << 30)
    }

    game.type_text("q")
    expect game.wait_for_exit(1s) == if has_room { 0 } else { 1 }
    expect game.terminal_output().contains("weren't saved") == not has_room
    type_until(start(), "", if has_room { "March, year 1" } else { "February, year 1" })
  })
}

test "a crash or a failing disk leaves a month that was really played" with scenarios {
  on_machine(() => {
    var played = Game.new(:petanu), saves = List<Text>()
    for _ in 0..3 {
      played.play_month()
      saves.push(json.encode(played))
    }

    write_file(save_file, saves[0])
    simulate(() => {
      game = start()
      game.type_text("  q")
      _ = game.wait_for_exit(10s)
    })

    expect read_file(save_file) is some(saved) and saves.has(saved)
  })
}
