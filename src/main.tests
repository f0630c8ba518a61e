// Starting and ending the program: its exit codes, its terminal and its folder for saves.
import server/scenarios { becomes_true, read_file, run_command, start_command }
import ./machine { on_machine, start, type_until }
import ./player { ctrl_c }

test "q is a success, and Ctrl-C isn't" with scenarios {
  on_machine(() => {
    (key, code) = each(("q", 0), (ctrl_c, 130))
    game = start()
    type_until(game, "", "Valley 1 of 3")
    game.type_text(key)
    expect game.wait_for_exit(1s) == code
  })
}

test "a second copy can't play the same campaign" with scenarios {
  on_machine(() => {
    copies = [start(), start()]
    expect becomes_true(1s, () => copies.count(game => game.exit_code() == 1) == 1)
    for game in copies {
      if game.exit_code() is none {
        type_until(game, "\r ", "February")
      } else {
        expect game.terminal_output().contains("already being played")
      }
    }
  })
}

test "the campaign is kept under the home folder unless another is named" with scenarios {
  on_machine(settings: ["HOME=/home/ayu"], () => {
    type_until(start_command("", has_terminal: true), "\r ", "February")
    expect read_file("/home/ayu/.local/share/terraces/campaign.json") is not none
  })
}

test "it says so if there's no terminal" with scenarios {
  on_machine(() => {
    outcome = run_command("--saves saves")
    expect outcome.exit_code == 1 and outcome.stderr.contains("can't use the terminal")
  })
}
