// Saves that are damaged or can't be written, and kills and power cuts during a save.
import server/scenarios {
  HostProcess, becomes_true, power_loss, read_file_bytes, remove_file, run_command, set_disk_fault,
  write_file,
}
import /src/app { App }
import /src/helpers/machine {
  deny_folder, file_of, listed, on_new_machine, play_and_quit, saved_bytes, screen_of, send, start,
  start_in_palace,
}
import /src/helpers/session { game_after }
import /src/save { holding }
import /test/presses { almost_win, pace_until_parched }
import /test/wording { unsaved_question }

// Presses each key in turn while anything may fail. `saves` has what --list should print before the
// first key and after each. She may be left with any from the last that she was shown as saved.
fn expect_no_shown_move_lost(program: HostProcess, keys: Str, saves: [Text]) {
  var shown = 0, pressed = 0
  simulate(() => {
    while pressed < keys.size and program.exit_code() is none {
      before = screen_of(program)
      pressed += 1
      program.type_text(keys[pressed - 1..pressed])
      expect becomes_true(1m, () => screen_of(program) != before or program.exit_code() is not none)
      seen = screen_of(program)
      is_new = seen != before and seen.contains("Steps")
      if is_new and not seen.contains("NOT SAVED") { shown = pressed }
    }
  })

  power_loss()
  expect saves[shown..pressed + 1].has(listed().join("\n"))
}

test "a damaged save is refused and left as it is, until she deletes it" with scenarios {
  on_new_machine(() => {
    play_and_quit(3, "w")
    play_and_quit(10, "w")
    whole = saved_bytes(10)
    var altered = copy whole
    altered[whole.size / 2] ^= 1
    for damaged in [copy whole[..whole.size / 2], [], altered] {
      write_file(file_of(10), damaged)
      refused = run_command("10")
      expect refused.exit_code == 1 and refused.stderr.contains("palace 10's save is damaged")
      expect refused.stderr.ends_with("delete {file_of(10)}\n")
      expect read_file_bytes(file_of(10)) == damaged
      expect listed() == ["3: floor 1, step 1", "10: damaged"]
    }

    expect screen_of(start("")).contains("You're back in palace 3.")
    remove_file(file_of(10))
    _ = start_in_palace(10)
  })
}

test "a save that's damaged during play isn't overwritten or removed" with scenarios {
  on_new_machine(() => {
    program = start_in_palace(3)
    _ = send(program, "w")
    write_file(file_of(3), "scribble")
    expect send(program, each("s", "ry", pace_until_parched)).contains("NOT SAVED")
    expect read_file_bytes(file_of(3)) == "scribble".bytes
  })
}

test "if the folder can't be made, play goes on, and says NOT SAVED until a move is"
    with scenarios {
  on_new_machine(() => {
    write_file("saves", "a plain file")
    program = start_in_palace(3)
    walked = send(program, "w")
    expect walked.contains("Steps 1") and walked.contains("NOT SAVED") and listed() == []
    expect send(program, "q").contains(unsaved_question)
    _ = send(program, "n")
    remove_file("saves")
    expect send(program, "?\rf\x1b").contains("NOT SAVED")
    expect not send(program, "s").contains("NOT SAVED") and listed() == ["3: floor 1, step 2"]
  })
}

test "on a full disk, the last good save stays whole" with scenarios {
  on_new_machine(() => {
    program = start_in_palace(3)
    _ = send(program, "w")
    set_disk_fault(:full)
    expect send(program, "sw").contains("NOT SAVED") and listed() == ["3: floor 1, step 1"]
    set_disk_fault(:ok)
    expect not send(program, "s").contains("NOT SAVED") and listed() == ["3: floor 1, step 4"]
  })
}

test "r and p try again to save an ending, and the mark stays if they can't" with scenarios {
  (key, is_mended) = (each("r", "p"), each(true, false))
  on_new_machine(() => {
    program = start_in_palace(3)
    _ = send(program, "w")
    deny_folder(true)
    ended = send(program, pace_until_parched)
    expect ended.contains("Your flask is dry.") and ended.contains("NOT SAVED")
    deny_folder(not is_mended)
    begun = send(program, key)
    expect begun.contains("Steps 0") and begun.contains("NOT SAVED") != is_mended
    deny_folder(false)
    expect listed() == if is_mended { [] } else { ["3: floor 1, step 1"] }
    expect not send(program, "w").contains("NOT SAVED")
  })
}

test "whatever fails, she loses no step that was shown as saved" with scenarios {
  on_new_machine(() => {
    saves: List<Text> = ["", "3: floor 1, step 1", "3: floor 1, step 2", "3: floor 1, step 3"]
    expect_no_shown_move_lost(start_in_palace(3), "wsw", saves)
  })
}

test "whatever fails, a win takes her delivery and gives her the best together" with scenarios {
  on_new_machine(() => {
    write_file(file_of(9), holding(9, game_after(App.new(9), almost_win), 160).encode())
    saves: List<Text> = ["9: floor 3, step 158, best 160", "9: best 158"]
    expect_no_shown_move_lost(start("9"), "\r", saves)
  })
}

test "whatever fails, a loss that was shown as saved doesn't come back" with scenarios {
  on_new_machine(() => {
    write_file(file_of(3), holding(3, game_after(App.new(3), "w" + "ws".repeat(7))).encode())
    expect_no_shown_move_lost(start("3"), "w", ["3: floor 1, step 15", ""])
  })
}

test "a game that was resumed as saved outlasts a power cut, though its save was cut short"
    with scenarios {
  on_new_machine(() => {
    first = start_in_palace(3)
    _ = send(first, "w")
    simulate(except: [:power_loss], () => { _ = send(first, "s") })
    first.signal(:kill)
    back = screen_of(start("3"))
    power_loss()
    expect not back.contains("NOT SAVED")
    expect listed() == ["3: floor 1, step {if back.contains("Steps 2") { 2 } else { 1 }}"]
  })
}
