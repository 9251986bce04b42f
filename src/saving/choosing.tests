// Which palace opens: by its number, with no number, with --new, and with p.
import system { FakeEnv }
import server/scenarios { main_host, move_clock, run_command, write_file }
import /src/helpers/machine {
  file_of, kill, listed, on_new_machine, play_and_quit, screen_of, send, start, start_in_palace,
}
import /src/keeper { open_unplayed }
import /src/save { Save }
import /test/presses { first_floor, win }
import /test/wording { help_title }

test "a palace has to be named by a number" with scenarios {
  on_new_machine(() => {
    outcome = run_command("x")
    expect outcome.exit_code == 2
    expect outcome.stderr.contains("seven-rooms: PALACE has to be an integer (see --help)")
  })
}

test "a number, --new and --list exclude one another" with scenarios {
  arguments = each("9 --list", "9 --new", "--new --list", "--list --new 9")
  on_new_machine(() => { expect run_command(arguments).exit_code == 2 })
}

test "with no number, each terminal resumes the latest delivery that's free" with scenarios {
  clock_change = each(0s, -24h * 365)
  on_new_machine(() => {
    play_and_quit(9, win + "r" + first_floor)
    move_clock(clock_change)
    play_and_quit(10, "w")
    move_clock(clock_change)
    play_and_quit(3, "w")
    expect listed()
      == ["3: floor 1, step 1", "9: floor 2, step 17, best 158", "10: floor 1, step 1"]

    kill(start("9"))  // Only a move makes it the latest.
    for palace in [3, 10, 9] {
      expect screen_of(start("")).contains("back in palace {palace}.")
    }

    expect screen_of(start("")).contains(help_title)
  })
}

test "the latest of two open terminals is the one that moved last" with scenarios {
  on_new_machine(() => {
    (first, second) = (start_in_palace(3), start_in_palace(10))
    _ = send(first, "w")
    _ = send(second, "wswsw")
    _ = send(first, "s")
    for program in [first, second] { kill(program) }
    expect screen_of(start("")).contains("You're back in palace 3.")
  })
}

test "--new begins another palace, and leaves her delivery alone" with scenarios {
  on_new_machine(() => {
    play_and_quit(3, "w")
    program = start("--new")
    expect screen_of(program).contains(help_title) and send(program, "\rw").contains("Steps 1")
    expect listed().size == 2 and listed()[0] == "3: floor 1, step 1"
  })
}

test "a random palace is never one that has something saved, or is open" with scenarios {
  on_new_machine(() => {
    play_and_quit(3, "w")
    write_file(file_of(4), Save { palace: 4, best: 158 }.encode())
    write_file(file_of(5), "")
    _ = start_in_palace(6)
    with Env = FakeEnv { vars: Map.of_pairs([("SEVEN_ROOMS_HOME", "saves")]) } {
      expect main_host().run_function(() => open_unplayed(3).1.palace) == 7
    }
  })
}

test "p passes over a damaged palace, and resumes the next one's delivery" with scenarios {
  on_new_machine(() => {
    play_and_quit(11, "w")
    write_file(file_of(10), "")
    program = start_in_palace(9)
    expect send(program, win + "p").contains("You're back in palace 11.")
    _ = send(program, "s")
    expect listed().last_items(2) == ["10: damaged", "11: floor 1, step 2"]
  })
}
