// Starting and ending the program: its exit codes, its terminal and its folder for saves.
import server/scenarios { becomes_true, main_host, read_file, run_command, start_command }
import ./machine { on_machine, save_file, screen, start, type_until }
import ./player { ctrl_c }

test "q is a success, and Ctrl-C isn't" with scenarios {
  on_machine(() => {
    (key, code) = each(("q", 0), (ctrl_c, 130))
    game = start()
    type_until(game, "", "Valley 1 of 3")
    game.type_text(key)
    expect game.wait_for_exit(1s) == code
  })
}

test "q in a dialog only closes it, as does the key that opened it" with scenarios {
  on_machine(() => {
    game = start()
    type_until(game, "\r  \t", "Sebatu  12 fields")
    (map, saved) = (screen(game), read_file(save_file))
    expect map.contains("March, year 1") and map.contains("★★★")
    for (opens, title, closes) in [
      ("p", "Persuade Sebatu", "q"),
      ("p", "Persuade Sebatu", "p"),
      ("n", "New game", "q"),
      ("n", "New game", "n"),
    ] {
      type_until(game, opens, title)
      game.type_text(closes)
      expect becomes_true(5s, () => screen(game) == map)
      expect game.exit_code() is none and read_file(save_file) == saved
    }

    game.type_text("q")
    expect game.wait_for_exit(1s) == 0
  })
}

test "a second copy can't play the same campaign" with scenarios {
  on_machine(() => {
    copies = [start(), start()]
    expect becomes_true(1s, () => copies.count(game => game.exit_code() == 1) == 1)
    for game in copies {
      if game.exit_code() is none {
        type_until(game, "\r ", "February")
      } else {
        expect game.terminal_output().contains("already being played")
      }
    }
  })
}

test "the campaign is kept under the home folder unless another is named" with scenarios {
  on_machine(settings: ["HOME=/home/ayu"], () => {
    type_until(start_command("", has_terminal: true), "\r ", "February")
    expect read_file("/home/ayu/.local/share/terraces/campaign.json") is not none
  })
}

test "XDG_DATA_HOME counts before the home folder" with scenarios {
  on_machine(settings: ["HOME=/home/ayu", "XDG_DATA_HOME=/data/ayu"], () => {
    game = start_command("", has_terminal: true)
    type_until(game, "\r ", "February")
    game.type_text("q")
    expect game.wait_for_exit(1s) == 0
    main_host().edit_disk((edit disk) => {
      expect disk.files.has("/data/ayu/terraces/campaign.json")
      expect not (disk.files.keys() + disk.folders.keys()).any(path => path.contains("home/ayu/"))
    })
  })
}

test "with no folder for saves, it says so and doesn't start" with scenarios {
  on_machine(() => {
    game = start_command("", has_terminal: true)
    expect game.wait_for_exit(1s) == 1
    expect game.terminal_output().contains("HOME isn't set, so name a folder with --saves")
  })
}

test "it says so if there's no terminal" with scenarios {
  on_machine(() => {
    outcome = run_command("--saves saves")
    expect outcome.exit_code == 1 and outcome.stderr.contains("can't use the terminal")
  })
}
