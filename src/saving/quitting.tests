// What q, a yes to quitting and Ctrl-C do about the save.
import server/scenarios { power_loss, read_file_bytes, wait, write_file }
import /src/helpers/machine {
  delete_folder, deny_folder, disk_changes_tried, file_of, kill, listed, on_new_machine,
  play_and_quit, put_folder_away, put_folder_back, resize, saved_bytes, send, send_burst, start,
  start_in_palace,
}
import /src/save { Save }
import /test/presses { almost_win, first_floor, pace_until_parched, win }
import /test/wording { saved_question, unsaved_question }

test "q writes nothing at an ending that was saved, or in a game that is" with scenarios {
  keys = each(pace_until_parched, "s")
  on_new_machine(() => {
    program = start_in_palace(3)
    _ = send(program, "w")
    expect not send(program, keys).contains("NOT SAVED")
    changes = disk_changes_tried()
    _ = send(program, "qy")
    expect program.wait_for_exit(1s) == 0
    expect disk_changes_tried() == changes
  })
}

test "q doesn't rewrite a save that's right, even if it was away when she last looked"
    with scenarios {
  is_resumed = each(false, true)
  on_new_machine(() => {
    var program = start_in_palace(9)
    _ = send(program, first_floor)
    if is_resumed {
      kill(program)
      program = start("9")
    }

    file = read_file_bytes(file_of(9))
    expect send(program, "q").contains(saved_question(9))
    put_folder_away()
    expect send(program, "q").contains(unsaved_question)
    put_folder_back()
    expect send(program, "q").contains(saved_question(9)) and read_file_bytes(file_of(9)) == file
  })
}

test "if the folder is deleted, q saves again before it says that the palace is saved"
    with scenarios {
  columns = each(80, 60)
  on_new_machine(() => {
    program = start_in_palace(9)
    _ = send(program, first_floor)
    delete_folder()
    _ = resize(program, columns, 24)
    expect send(program, "q").contains(saved_question(9)) and listed() == ["9: floor 2, step 17"]
    _ = send(program, "y")
    expect program.exit_code() == 0 and listed() == ["9: floor 2, step 17"]
  })
}

test "if the save is cut short, q says NOT SAVED and leaves it as it is" with scenarios {
  on_new_machine(() => {
    program = start_in_palace(9)
    _ = send(program, first_floor)
    whole = saved_bytes(9)
    write_file(file_of(9), whole[..10])
    asked = send(program, "q")
    expect asked.contains("NOT SAVED") and asked.contains(unsaved_question)
    _ = send(program, "y")
    expect program.exit_code() == 0
    expect read_file_bytes(file_of(9)) == whole[..10] and listed() == ["9: damaged"]
  })
}

test "if the folder is back before q, the mark goes" with scenarios {
  on_new_machine(() => {
    program = start_in_palace(9)
    _ = send(program, first_floor[..2])
    put_folder_away()
    expect send(program, first_floor[2..]).contains("NOT SAVED")
    put_folder_back()
    asked = send(program, "q")
    expect asked.contains(saved_question(9)) and not asked.contains("NOT SAVED")
    expect listed() == ["9: floor 2, step 17"]
  })
}

test "q brings an older save of her delivery up to date, and one that has lost her best"
    with scenarios {
  is_older = each(true, false)
  on_new_machine(() => {
    program = start_in_palace(9)
    _ = send(program, win + "rw")
    older = saved_bytes(9)
    _ = send(program, "s")
    newer = save.decode(saved_bytes(9), 9) else panic("it wasn't saved")
    no_best = Save { ..newer, best: none }.encode()
    write_file(file_of(9), if is_older { older } else { no_best })
    _ = send(program, "q")
    expect listed() == ["9: floor 1, step 2, best 158"]
  })
}

test "q leaves another terminal's delivery alone, and says that hers isn't saved" with scenarios {
  has_other_quit = each(false, true)
  on_new_machine(() => {
    first = start_in_palace(9)
    _ = send(first, first_floor)
    delete_folder()
    second = start_in_palace(9)
    _ = send(second, if has_other_quit { "wqy" } else { "w" })
    expect send(first, "q").contains(unsaved_question)
    _ = send(first, "y")
    expect first.exit_code() == 0 and listed() == ["9: floor 1, step 1"]
  })
}

test "q tries again to save an ending, and quits without asking whether or not it can"
    with scenarios {
  (is_mended, keys, columns) = (each(true, false), each("q", "?q"), each(80, 60))
  on_new_machine(() => {
    program = start_in_palace(3)
    _ = send(program, "w")
    deny_folder(true)
    ended = send(program, pace_until_parched)
    expect ended.contains("Your flask is dry.") and ended.contains("NOT SAVED")
    deny_folder(not is_mended)
    _ = resize(program, columns, 24)
    _ = send(program, keys)
    expect program.wait_for_exit(1s) == 0
    deny_folder(false)
    power_loss()
    expect listed() == if is_mended { [] } else { ["3: floor 1, step 1"] }
  })
}

test "q at step 0 saves the best of a win that r couldn't" with scenarios {
  on_new_machine(() => {
    program = start_in_palace(9)
    _ = send(program, almost_win)
    put_folder_away()
    expect send(program, "\rr").contains("NOT SAVED")
    put_folder_back()
    _ = send(program, "q")
    expect program.exit_code() == 0 and listed() == ["9: best 158"]
  })
}

test "q at step 0 drops a delivery that she gave up, but not one that she never saw"
    with scenarios {
  (keys, deliveries) = each(("ry", 1), (pace_until_parched + "p", 2))
  on_new_machine(() => {
    play_and_quit(4, "w")
    program = start_in_palace(3)
    _ = send(program, "w")
    put_folder_away()
    begun = send(program, keys)
    expect begun.contains("Steps 0") and begun.contains("NOT SAVED")
    put_folder_back()
    _ = send(program, "q")
    expect program.exit_code() == 0
    expect listed().size == deliveries and listed().last() == "4: floor 1, step 1"
  })
}

test "a yes to quitting tries once more, and exits with 0 either way" with scenarios {
  (is_mended, columns) = (each(true, false), each(80, 60))
  on_new_machine(() => {
    program = start_in_palace(9)
    _ = send(program, first_floor[..2])
    put_folder_away()
    _ = send(program, first_floor[2..])
    _ = resize(program, columns, 24)
    expect send_burst(program, "qy").contains(unsaved_question)
    if is_mended { put_folder_back() }
    _ = send(program, "y")
    expect program.exit_code() == 0
    if not is_mended { put_folder_back() }
    power_loss()
    expect listed() == [if is_mended { "9: floor 2, step 17" } else { "9: floor 1, step 1" }]
  })
}

test "Ctrl-C doesn't try again to save" with scenarios {
  on_new_machine(() => {
    program = start_in_palace(3)
    _ = send(program, "w")
    put_folder_away()
    expect send(program, "s").contains("NOT SAVED")
    put_folder_back()
    program.type_text("\x03")
    expect program.wait_for_exit(1s) == 130 and listed() == ["3: floor 1, step 1"]
  })
}

test "whatever failed before, what q calls saved outlasts a power cut" with scenarios {
  on_new_machine(() => {
    program = start_in_palace(9)
    _ = send(program, "w")
    simulate(except: [:power_loss], () => { _ = send(program, "s") })
    wait(1m)
    is_called_saved = program.exit_code() is none and send(program, "q").contains(saved_question(9))
    power_loss()
    if is_called_saved { expect listed() == ["9: floor 1, step 2"] }
  })
}
