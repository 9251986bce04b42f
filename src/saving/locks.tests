// Several terminals: a palace is open in one at a time, and none saves over another's delivery.
import unix { SignalKind }
import server/scenarios { remove_file, start_command, wait, write_file }
import /src/helpers/machine {
  deny_folder, deny_lock, file_of, is_open_elsewhere, kill, listed, lock_of, on_new_machine,
  play_and_quit, saved_bytes, send, start, start_in_palace,
}
import /test/presses { pace_until_parched, win }
import /test/wording { saved_question }

test "a palace is open in one terminal, and p passes over it" with scenarios {
  on_new_machine(() => {
    play_and_quit(10, "w")
    first = start_in_palace(9)
    back = send(first, win + "p")
    expect back.contains("You're back in palace 10.") and back.contains("Steps 1 ")
    expect back.contains("2 Mirror") and is_open_elsewhere(10)

    second = start_in_palace(9)
    expect send(second, win + "p").contains("Steps 0")
    expect send(second, "wq").contains(saved_question(11))
    expect is_open_elsewhere(11) and not is_open_elsewhere(9)
  })
}

test "a palace stays hers until the program ends, however it ends" with scenarios {
  (keys, signal) =
    (each("", "w", "wry", "w" + pace_until_parched), each(SignalKind.kill, :term, :hup))
  on_new_machine(() => {
    program = start_in_palace(3)
    _ = send(program, keys)
    expect is_open_elsewhere(3)
    program.signal(signal)
    expect program.wait_for_exit(1s) is not none and not is_open_elsewhere(3)
  })
}

test "of several terminals that start at once, one gets each palace, and both are saved"
    with scenarios {
  on_new_machine(() => {
    simulate(only: [], () => {
      programs = ["3", "10", "3", "10"].map(palace => start_command(palace, has_terminal: true))
      wait(1m)
      playing = programs.filter(program => program.exit_code() is none)
      expect playing.size == 2 and programs.count(program => program.exit_code() == 1) == 2
      for program in playing { program.type_text("\rwsw") }
      wait(5m)
    })

    expect listed() == ["3: floor 1, step 3", "10: floor 1, step 3"]
  })
}

test "if her files are deleted during play, the next move saves and locks again" with scenarios {
  on_new_machine(() => {
    program = start_in_palace(3)
    _ = send(program, "w")
    remove_file(lock_of(3))
    if each(true, false) { remove_file(file_of(3)) }
    expect not send(program, "s").contains("NOT SAVED")
    expect listed() == ["3: floor 1, step 2"] and is_open_elsewhere(3)
  })
}

test "a terminal that opened with no lock never saves over another's delivery" with scenarios {
  on_new_machine(() => {
    write_file("saves", "a plain file")
    first = start_in_palace(3)
    remove_file("saves")
    second = start_in_palace(3)
    expect send(first, "w").contains("NOT SAVED") and listed() == []
    _ = send(second, "wswqy")
    expect send(first, each("s", "ry", pace_until_parched)).contains("NOT SAVED")
    expect listed() == ["3: floor 1, step 3"]
  })
}

test "a delivery that couldn't be seen at first isn't saved over" with scenarios {
  on_new_machine(() => {
    play_and_quit(3, "wsw")
    whole = saved_bytes(3)
    remove_file(file_of(3))
    program = start_in_palace(3)
    write_file(file_of(3), whole)
    expect send(program, "w").contains("NOT SAVED") and listed() == ["3: floor 1, step 3"]
  })
}

test "a terminal that resumed with no lock saves later, unless another has played on"
    with scenarios {
  (keys, outcome) = each(("", "step 4"), ("s", "step 2"), (pace_until_parched, ""))
  on_new_machine(() => {
    play_and_quit(3, "w")
    deny_lock(3)
    first = start("3")
    expect send(first, "sw").contains("NOT SAVED")
    deny_folder(false)
    second = start("3")
    _ = send(second, keys)
    kill(second)
    expect send(first, "s").contains("NOT SAVED") == (keys != "")
    expect listed() == if outcome == "" { [] } else { ["3: floor 1, {outcome}"] }
  })
}

test "a delivery that ended in another terminal never comes back, and she keeps nobody out"
    with scenarios {
  on_new_machine(() => {
    first = start_in_palace(3)
    _ = send(first, "w")
    remove_file(lock_of(3))
    second = start("3")
    _ = send(second, "ry")
    kill(second)
    for key in ["s", "w", "q"] {
      expect send(first, key).contains("NOT SAVED") and listed() == []
      expect not is_open_elsewhere(3)
    }
  })
}
