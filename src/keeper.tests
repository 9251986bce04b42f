// These tests play the real main on a simulated machine, and stop it and start it again.
import server/scenarios {
  HostProcess, becomes_true, main_host, move_clock, power_loss, read_file_bytes, remove_file,
  run_command, set_disk_fault, start_command, wait, write_file,
}
import system { FakeEnv }
import unix { SignalKind }
import /test/presses {
  almost_win, drain_flask_in_199, fill_mind_in_39, first_floor, pace_until_parched, win,
}
import /test/wording {
  help_title, nothing_to_bring_back, parcel_warning, saved_question, unsaved_question, well_again,
}
import ./helpers/machine {
  delete_folder, deny_folder, deny_lock, disk_changes_tried, file_of, is_open_elsewhere, kill,
  listed, lock_of, on_new_machine, play_and_quit, put_folder_away, put_folder_back, resize,
  saved_bytes, screen_of, send, send_burst, start, start_in_palace,
}
import ./helpers/session { game_after }
import ./save { holding }

// The same win, in 160 steps.
const slow_win = " ws" + win[1..]

// The status line, the plan, the rules and the list of rooms.
fn game_part(screen: Str) -> List<Text> { screen.lines()[..18].map(line => Text(line)) }

test "after a kill she's back in the same rooms, with the same luck" with scenarios {
  on_new_machine(() => {
    first = start_in_palace(39)
    left = send(first, fill_mind_in_39)
    kill(first)

    second = start(each("39", ""))
    back = screen_of(second)
    expect back.contains("Steps 16") and back.contains("█ 30")
    expect back.contains("You're back in palace 39.") and game_part(back) == game_part(left)
    onward = send(second, "d3")
    expect onward.contains("Pear trees grow") and onward.contains("░ 28")
    expect listed() == ["39: floor 1, step 17"]
  })
}

test "u still works after a kill, and what it brings back is saved" with scenarios {
  on_new_machine(() => {
    first = start_in_palace(3)
    before = send(first, "ww")
    _ = send(first, "f1")
    kill(first)

    second = start("3")
    expect send(second, "u").contains(well_again)
    kill(second)

    again = send(start("3"), "u")
    expect again.contains(nothing_to_bring_back) and game_part(again) == game_part(before)
  })
}

test "a resumed game has no question open, and giving it up removes it" with scenarios {
  on_new_machine(() => {
    first = start_in_palace(3)
    expect send(first, " wf1").contains(parcel_warning)
    first.type_text("\x03")
    expect first.wait_for_exit(1s) == 130

    second = start("3")
    expect send(second, "y").contains("1    [P]")
    expect send(second, "q").contains(saved_question(3))
    expect resize(second, 60, 20).contains(saved_question(3))
    _ = resize(second, 80, 24)
    expect send(second, "nrn").contains("Steps 1") and listed() == ["3: floor 1, step 1"]
    again = send(second, "ry")
    expect again.contains("Steps 0") and again.contains("Hand  parcel") and listed() == []
  })
}

test "nothing is saved before her first step, and then moves that aren't steps are too"
    with scenarios {
  on_new_machine(() => {
    first = start_in_palace(3)
    _ = send(first, " ")
    expect listed() == []
    left = send(first, " ws f2")
    kill(first)
    expect game_part(screen_of(start("3"))) == game_part(left)
  })
}

test "a thirst warning takes the greeting's place, and a game that ended doesn't come back"
    with scenarios {
  on_new_machine(() => {
    play_and_quit(199, drain_flask_in_199)
    second = start("199")
    back = screen_of(second)
    expect back.contains("Steps 30") and back.contains("░ 0 ") and not back.contains("You're back")
    expect back.contains("You're too thirsty to go on. Your next step has to reach a Well.")
    ended = send(second, "w")
    expect ended.contains("you took 31 steps") and not ended.contains("best")
    kill(second)

    third = start("199")
    expect screen_of(third).contains(help_title) and send(third, "\r").contains("Steps 0")
  })
}

test "p passes over a damaged palace, and resumes the next one's delivery" with scenarios {
  on_new_machine(() => {
    play_and_quit(11, "w")
    write_file(file_of(10), "")
    program = start_in_palace(9)
    expect send(program, win + "p").contains("You're back in palace 11.")
    _ = send(program, "s")
    expect listed().last_items(2) == ["10: damaged", "11: floor 1, step 2"]
  })
}

test "a damaged save is refused and left as it is, until she deletes it" with scenarios {
  on_new_machine(() => {
    play_and_quit(3, "w")
    play_and_quit(10, "w")
    whole = saved_bytes(10)
    var altered = copy whole
    altered[whole.size / 2] ^= 1
    for damaged in [copy whole[..whole.size / 2], [], altered] {
      write_file(file_of(10), damaged)
      refused = run_command("10")
      expect refused.exit_code == 1 and refused.stderr.contains("palace 10's save is damaged")
      expect refused.stderr.ends_with("delete {file_of(10)}\n")
      expect read_file_bytes(file_of(10)) == damaged
      expect listed() == ["3: floor 1, step 1", "10: damaged"]
    }

    expect screen_of(start("")).contains("You're back in palace 3.")
    remove_file(file_of(10))
    _ = start_in_palace(10)
  })
}

test "if the folder can't be made, play goes on, and says NOT SAVED until a move is"
    with scenarios {
  on_new_machine(() => {
    write_file("saves", "a plain file")
    program = start_in_palace(3)
    walked = send(program, "w")
    expect walked.contains("Steps 1") and walked.contains("NOT SAVED") and listed() == []
    expect send(program, "q").contains(unsaved_question)
    _ = send(program, "n")
    remove_file("saves")
    expect send(program, "?\rf\x1b").contains("NOT SAVED")
    expect not send(program, "s").contains("NOT SAVED") and listed() == ["3: floor 1, step 2"]
  })
}

test "on a full disk, the last good save stays whole" with scenarios {
  on_new_machine(() => {
    program = start_in_palace(3)
    _ = send(program, "w")
    set_disk_fault(:full)
    expect send(program, "sw").contains("NOT SAVED") and listed() == ["3: floor 1, step 1"]
    set_disk_fault(:ok)
    expect not send(program, "s").contains("NOT SAVED") and listed() == ["3: floor 1, step 4"]
  })
}

test "a save that's damaged during play isn't overwritten or removed" with scenarios {
  on_new_machine(() => {
    program = start_in_palace(3)
    _ = send(program, "w")
    write_file(file_of(3), "scribble")
    expect send(program, each("s", "ry", pace_until_parched)).contains("NOT SAVED")
    expect read_file_bytes(file_of(3)) == "scribble".bytes
  })
}

test "r and p try again to save an ending, and the mark stays if they can't" with scenarios {
  (key, is_mended) = (each("r", "p"), each(true, false))
  on_new_machine(() => {
    program = start_in_palace(3)
    _ = send(program, "w")
    deny_folder(true)
    ended = send(program, pace_until_parched)
    expect ended.contains("Your flask is dry.") and ended.contains("NOT SAVED")
    deny_folder(not is_mended)
    begun = send(program, key)
    expect begun.contains("Steps 0") and begun.contains("NOT SAVED") != is_mended
    deny_folder(false)
    expect listed() == if is_mended { [] } else { ["3: floor 1, step 1"] }
    expect not send(program, "w").contains("NOT SAVED")
  })
}

test "q tries again to save an ending, and quits without asking whether or not it can"
    with scenarios {
  (is_mended, keys, columns) = (each(true, false), each("q", "?q"), each(80, 60))
  on_new_machine(() => {
    program = start_in_palace(3)
    _ = send(program, "w")
    deny_folder(true)
    ended = send(program, pace_until_parched)
    expect ended.contains("Your flask is dry.") and ended.contains("NOT SAVED")
    deny_folder(not is_mended)
    _ = resize(program, columns, 24)
    _ = send(program, keys)
    expect program.wait_for_exit(1s) == 0
    deny_folder(false)
    power_loss()
    expect listed() == if is_mended { [] } else { ["3: floor 1, step 1"] }
  })
}

test "q writes nothing at an ending that was saved, or in a game that is" with scenarios {
  keys = each(pace_until_parched, "s")
  on_new_machine(() => {
    program = start_in_palace(3)
    _ = send(program, "w")
    expect not send(program, keys).contains("NOT SAVED")
    changes = disk_changes_tried()
    _ = send(program, "qy")
    expect program.wait_for_exit(1s) == 0
    expect disk_changes_tried() == changes
  })
}

test "if the folder is deleted, q saves again before it says that the palace is saved"
    with scenarios {
  columns = each(80, 60)
  on_new_machine(() => {
    program = start_in_palace(9)
    _ = send(program, first_floor)
    delete_folder()
    _ = resize(program, columns, 24)
    expect send(program, "q").contains(saved_question(9)) and listed() == ["9: floor 2, step 17"]
    _ = send(program, "y")
    expect program.exit_code() == 0 and listed() == ["9: floor 2, step 17"]
  })
}

test "if the save is cut short, q says NOT SAVED and leaves it as it is" with scenarios {
  on_new_machine(() => {
    program = start_in_palace(9)
    _ = send(program, first_floor)
    whole = saved_bytes(9)
    write_file(file_of(9), whole[..10])
    asked = send(program, "q")
    expect asked.contains("NOT SAVED") and asked.contains(unsaved_question)
    _ = send(program, "y")
    expect program.exit_code() == 0
    expect read_file_bytes(file_of(9)) == whole[..10] and listed() == ["9: damaged"]
  })
}

test "if the folder is back before q, the mark goes" with scenarios {
  on_new_machine(() => {
    program = start_in_palace(9)
    _ = send(program, first_floor[..2])
    put_folder_away()
    expect send(program, first_floor[2..]).contains("NOT SAVED")
    put_folder_back()
    asked = send(program, "q")
    expect asked.contains(saved_question(9)) and not asked.contains("NOT SAVED")
    expect listed() == ["9: floor 2, step 17"]
  })
}

test "q at step 0 saves the best of a win that r couldn't" with scenarios {
  on_new_machine(() => {
    program = start_in_palace(9)
    _ = send(program, almost_win)
    put_folder_away()
    expect send(program, "\rr").contains("NOT SAVED")
    put_folder_back()
    _ = send(program, "q")
    expect program.exit_code() == 0 and listed() == ["9: best 158"]
  })
}

test "q at step 0 drops a delivery that she gave up, but not one that she never saw"
    with scenarios {
  (keys, deliveries) = each(("ry", 1), (pace_until_parched + "p", 2))
  on_new_machine(() => {
    play_and_quit(4, "w")
    program = start_in_palace(3)
    _ = send(program, "w")
    put_folder_away()
    begun = send(program, keys)
    expect begun.contains("Steps 0") and begun.contains("NOT SAVED")
    put_folder_back()
    _ = send(program, "q")
    expect program.exit_code() == 0
    expect listed().size == deliveries and listed().last() == "4: floor 1, step 1"
  })
}

test "a yes to quitting tries once more, and exits with 0 either way" with scenarios {
  (is_mended, columns) = (each(true, false), each(80, 60))
  on_new_machine(() => {
    program = start_in_palace(9)
    _ = send(program, first_floor[..2])
    put_folder_away()
    _ = send(program, first_floor[2..])
    _ = resize(program, columns, 24)
    expect send_burst(program, "qy").contains(unsaved_question)
    if is_mended { put_folder_back() }
    _ = send(program, "y")
    expect program.exit_code() == 0
    if not is_mended { put_folder_back() }
    power_loss()
    expect listed() == [if is_mended { "9: floor 2, step 17" } else { "9: floor 1, step 1" }]
  })
}

test "Ctrl-C doesn't try again to save" with scenarios {
  on_new_machine(() => {
    program = start_in_palace(3)
    _ = send(program, "w")
    put_folder_away()
    expect send(program, "s").contains("NOT SAVED")
    put_folder_back()
    program.type_text("\x03")
    expect program.wait_for_exit(1s) == 130 and listed() == ["3: floor 1, step 1"]
  })
}

test "q doesn't rewrite a save that's right, even if it was away when she last looked"
    with scenarios {
  is_resumed = each(false, true)
  on_new_machine(() => {
    var program = start_in_palace(9)
    _ = send(program, first_floor)
    if is_resumed {
      kill(program)
      program = start("9")
    }

    file = read_file_bytes(file_of(9))
    expect send(program, "q").contains(saved_question(9))
    put_folder_away()
    expect send(program, "q").contains(unsaved_question)
    put_folder_back()
    expect send(program, "q").contains(saved_question(9)) and read_file_bytes(file_of(9)) == file
  })
}

test "q brings an older save of her delivery up to date, and one that has lost her best"
    with scenarios {
  is_older = each(true, false)
  on_new_machine(() => {
    program = start_in_palace(9)
    _ = send(program, win + "rw")
    older = saved_bytes(9)
    _ = send(program, "s")
    newer = save.decode(saved_bytes(9), 9) else panic("it wasn't saved")
    no_best = Save { ..newer, best: none }.encode()
    write_file(file_of(9), if is_older { older } else { no_best })
    _ = send(program, "q")
    expect listed() == ["9: floor 1, step 2, best 158"]
  })
}

test "q leaves another terminal's delivery alone, and says that hers isn't saved" with scenarios {
  has_other_quit = each(false, true)
  on_new_machine(() => {
    first = start_in_palace(9)
    _ = send(first, first_floor)
    delete_folder()
    second = start_in_palace(9)
    _ = send(second, if has_other_quit { "wqy" } else { "w" })
    expect send(first, "q").contains(unsaved_question)
    _ = send(first, "y")
    expect first.exit_code() == 0 and listed() == ["9: floor 1, step 1"]
  })
}

test "whatever failed before, what q calls saved outlasts a power cut" with scenarios {
  on_new_machine(() => {
    program = start_in_palace(9)
    _ = send(program, "w")
    simulate(except: [:power_loss], () => { _ = send(program, "s") })
    wait(1m)
    is_called_saved = program.exit_code() is none and send(program, "q").contains(saved_question(9))
    power_loss()
    if is_called_saved { expect listed() == ["9: floor 1, step 2"] }
  })
}

test "a best is her fewest steps in a win, and outlasts a loss and giving up" with scenarios {
  on_new_machine(() => {
    program = start_in_palace(9)
    for (keys, line, best) in [
      (slow_win, "That's your best here.", 160),
      (win, "That's your best here.", 158),
      (win, "Your best here is 158 steps.", 158),
      (slow_win, "Your best here is 158 steps.", 158),
      ("wa" + "da".repeat(8), "Your best here is 158 steps.", 158),
    ] {
      ended = send(program, keys)
      expect ended.contains(line) and ended.count("best here") == 1
      expect listed() == ["9: best {best}"]
      _ = send(program, "r")
    }

    _ = send(program, "wry")
    expect listed() == ["9: best 158"]
    _ = send(program, first_floor + "qy")
    expect program.wait_for_exit(1s) == 0 and listed() == ["9: floor 2, step 17, best 158"]
  })
}

test "a best that couldn't be saved goes in with a later move" with scenarios {
  on_new_machine(() => {
    program = start_in_palace(9)
    deny_folder(true)
    won = send(program, win)
    expect won.contains("That's your best here.") and won.contains("NOT SAVED")
    _ = send(program, "r")
    deny_folder(false)
    expect not send(program, "w").contains("NOT SAVED")
    expect listed() == ["9: floor 1, step 1, best 158"]
  })
}

test "a best that couldn't be read at first isn't made worse" with scenarios {
  on_new_machine(() => {
    write_file(file_of(9), Save { palace: 9, best: 159 }.encode())
    deny_folder(true)
    program = start_in_palace(9)
    _ = send(program, slow_win[..slow_win.size - 1])
    deny_folder(false)
    expect send(program, "\r").contains("Your best here is 159 steps.")
    expect listed() == ["9: best 159"]
  })
}

test "a win's best is saved beside an older delivery, which is left as it is" with scenarios {
  on_new_machine(() => {
    play_and_quit(9, "w")
    put_folder_away()
    program = start_in_palace(9)
    put_folder_back()
    ended = send(program, win)
    expect ended.contains("That's your best here.") and ended.contains("NOT SAVED")
    expect listed() == ["9: floor 1, step 1, best 158"]
    _ = send(program, "q")
    expect program.exit_code() == 0 and listed() == ["9: floor 1, step 1, best 158"]
  })
}

test "a win's best waits until another terminal has left the palace" with scenarios {
  on_new_machine(() => {
    play_and_quit(9, "w")
    put_folder_away()
    first = start_in_palace(9)
    put_folder_back()
    second = start("9")
    expect screen_of(second).contains("You're back in palace 9.")
    ended = send(first, win)
    expect ended.contains("The Queen unwraps") and ended.contains("NOT SAVED")
    expect listed() == ["9: floor 1, step 1"]
    _ = send(second, "qy")
    _ = send(first, "q")
    expect listed() == ["9: floor 1, step 1, best 158"]
  })
}

// How she came to be one key from winning palace 9, whose save was at that same point.
type Arrival = resumed | resumed_with_no_lock | began_with_folder_away

// What then befell the save. A visitor is another terminal, which gets in because her lock is gone.
type Upset =
  | nothing
  | deleted
  | swapped
  | damaged
  | visitor_stays
  | visitor_leaves
  | visitor_gives_up

fn arrive(arrival: Arrival) -> HostProcess {
  match arrival {
    :resumed => start("9")
    :resumed_with_no_lock => {
      deny_lock(9)
      program = start("9")
      deny_folder(false)
      program
    }
    :began_with_folder_away => {
      put_folder_away()
      program = start_in_palace(9)
      _ = send(program, almost_win)
      put_folder_back()
      program
    }
  }
}

fn befall(upset: Upset, best: Size?) {
  match upset {
    :nothing => {}
    :deleted => remove_file(file_of(9))
    :swapped => {
      delivery = Delivery { game: game_after(App.new(9), "w"), saved_at: Moment.epoch(), visit: 2 }
      write_file(file_of(9), Save { palace: 9, delivery, best }.encode())
    }
    :damaged => write_file(file_of(9), "scribble")
    :visitor_stays | :visitor_leaves | :visitor_gives_up => {
      remove_file(lock_of(9))
      visitor = start("9")
      _ = send(visitor, if upset is :visitor_gives_up { "ry" } else { " " })
      if upset is not :visitor_stays { kill(visitor) }
    }
  }
}

fn save_now() -> Save {
  file = read_file_bytes(file_of(9)) else return Save { palace: 9 }
  save.decode(file, 9) else panic("it's damaged")
}

test "whatever befell the save, a win's best goes in if it may, and only her own delivery goes"
    with scenarios {
  (arrival, upset) = (each(Arrival.all), each(Upset.all))
  best: Size? = each(none, some(150), some(160))
  on_new_machine(() => {
    write_file(file_of(9), holding(9, game_after(App.new(9), almost_win), best).encode())
    program = arrive(arrival)
    befall(upset, best)
    if upset is :damaged | :visitor_stays {
      file = read_file_bytes(file_of(9))
      expect send(program, "\r").contains("NOT SAVED") and read_file_bytes(file_of(9)) == file
      return
    }

    before = save_now()
    is_marked = send(program, "\r").contains("NOT SAVED")
    has_read_save = arrival is not :began_with_folder_away
    known_best = if has_read_save { best } else { before.best }
    delivery = if upset is :nothing and has_read_save { none } else { before.delivery }
    expect save_now().encode()
      == Save { palace: 9, delivery, best: min(known_best else 158, 158) }.encode()
    expect is_marked or delivery is none
  })
}

test "a palace is open in one terminal, and p passes over it" with scenarios {
  on_new_machine(() => {
    play_and_quit(10, "w")
    first = start_in_palace(9)
    back = send(first, win + "p")
    expect back.contains("You're back in palace 10.") and back.contains("Steps 1 ")
    expect back.contains("2 Mirror") and is_open_elsewhere(10)

    second = start_in_palace(9)
    expect send(second, win + "p").contains("Steps 0")
    expect send(second, "wq").contains(saved_question(11))
    expect is_open_elsewhere(11) and not is_open_elsewhere(9)
  })
}

test "a palace stays hers until the program ends, however it ends" with scenarios {
  (keys, signal) =
    (each("", "w", "wry", "w" + pace_until_parched), each(SignalKind.kill, :term, :hup))
  on_new_machine(() => {
    program = start_in_palace(3)
    _ = send(program, keys)
    expect is_open_elsewhere(3)
    program.signal(signal)
    expect program.wait_for_exit(1s) is not none and not is_open_elsewhere(3)
  })
}

test "of several terminals that start at once, one gets each palace, and both are saved"
    with scenarios {
  on_new_machine(() => {
    simulate(only: [], () => {
      programs = ["3", "10", "3", "10"].map(palace => start_command(palace, has_terminal: true))
      wait(1m)
      playing = programs.filter(program => program.exit_code() is none)
      expect playing.size == 2 and programs.count(program => program.exit_code() == 1) == 2
      for program in playing { program.type_text("\rwsw") }
      wait(5m)
    })

    expect listed() == ["3: floor 1, step 3", "10: floor 1, step 3"]
  })
}

test "a terminal that opened with no lock never saves over another's delivery" with scenarios {
  on_new_machine(() => {
    write_file("saves", "a plain file")
    first = start_in_palace(3)
    remove_file("saves")
    second = start_in_palace(3)
    expect send(first, "w").contains("NOT SAVED") and listed() == []
    _ = send(second, "wswqy")
    expect send(first, each("s", "ry", pace_until_parched)).contains("NOT SAVED")
    expect listed() == ["3: floor 1, step 3"]
  })
}

test "a delivery that couldn't be seen at first isn't saved over" with scenarios {
  on_new_machine(() => {
    play_and_quit(3, "wsw")
    whole = saved_bytes(3)
    remove_file(file_of(3))
    program = start_in_palace(3)
    write_file(file_of(3), whole)
    expect send(program, "w").contains("NOT SAVED") and listed() == ["3: floor 1, step 3"]
  })
}

test "a terminal that resumed with no lock saves later, unless another has played on"
    with scenarios {
  (keys, outcome) = each(("", "step 4"), ("s", "step 2"), (pace_until_parched, ""))
  on_new_machine(() => {
    play_and_quit(3, "w")
    deny_lock(3)
    first = start("3")
    expect send(first, "sw").contains("NOT SAVED")
    deny_folder(false)
    second = start("3")
    _ = send(second, keys)
    kill(second)
    expect send(first, "s").contains("NOT SAVED") == (keys != "")
    expect listed() == if outcome == "" { [] } else { ["3: floor 1, {outcome}"] }
  })
}

test "a delivery that ended in another terminal never comes back, and she keeps nobody out"
    with scenarios {
  on_new_machine(() => {
    first = start_in_palace(3)
    _ = send(first, "w")
    remove_file(lock_of(3))
    second = start("3")
    _ = send(second, "ry")
    kill(second)
    for key in ["s", "w", "q"] {
      expect send(first, key).contains("NOT SAVED") and listed() == []
      expect not is_open_elsewhere(3)
    }
  })
}

test "if her files are deleted during play, the next move saves and locks again" with scenarios {
  on_new_machine(() => {
    program = start_in_palace(3)
    _ = send(program, "w")
    remove_file(lock_of(3))
    if each(true, false) { remove_file(file_of(3)) }
    expect not send(program, "s").contains("NOT SAVED")
    expect listed() == ["3: floor 1, step 2"] and is_open_elsewhere(3)
  })
}

test "with no number, each terminal resumes the latest delivery that's free" with scenarios {
  clock_change = each(0s, -24h * 365)
  on_new_machine(() => {
    play_and_quit(9, win + "r" + first_floor)
    move_clock(clock_change)
    play_and_quit(10, "w")
    move_clock(clock_change)
    play_and_quit(3, "w")
    expect listed()
      == ["3: floor 1, step 1", "9: floor 2, step 17, best 158", "10: floor 1, step 1"]

    kill(start("9"))  // Only a move makes it the latest.
    for palace in [3, 10, 9] {
      expect screen_of(start("")).contains("back in palace {palace}.")
    }

    expect screen_of(start("")).contains(help_title)
  })
}

test "the latest of two open terminals is the one that moved last" with scenarios {
  on_new_machine(() => {
    (first, second) = (start_in_palace(3), start_in_palace(10))
    _ = send(first, "w")
    _ = send(second, "wswsw")
    _ = send(first, "s")
    for program in [first, second] { kill(program) }
    expect screen_of(start("")).contains("You're back in palace 3.")
  })
}

test "--new begins another palace, and leaves her delivery alone" with scenarios {
  on_new_machine(() => {
    play_and_quit(3, "w")
    program = start("--new")
    expect screen_of(program).contains(help_title) and send(program, "\rw").contains("Steps 1")
    expect listed().size == 2 and listed()[0] == "3: floor 1, step 1"
  })
}

test "a random palace is never one that has something saved, or is open" with scenarios {
  on_new_machine(() => {
    play_and_quit(3, "w")
    write_file(file_of(4), Save { palace: 4, best: 158 }.encode())
    write_file(file_of(5), "")
    _ = start_in_palace(6)
    with Env = FakeEnv { vars: Map.of_pairs([("SEVEN_ROOMS_HOME", "saves")]) } {
      expect main_host().run_function(() => open_unplayed(3).1.seed) == 7
    }
  })
}

// Presses each key in turn while anything may fail. `saves` has what --list should print before the
// first key and after each. She may be left with any from the last that she was shown as saved.
fn expect_no_shown_move_lost(program: HostProcess, keys: Str, saves: [Text]) {
  var shown = 0, pressed = 0
  simulate(() => {
    while pressed < keys.size and program.exit_code() is none {
      before = screen_of(program)
      pressed += 1
      program.type_text(keys[pressed - 1..pressed])
      expect becomes_true(1m, () => screen_of(program) != before or program.exit_code() is not none)
      seen = screen_of(program)
      is_new = seen != before and seen.contains("Steps")
      if is_new and not seen.contains("NOT SAVED") { shown = pressed }
    }
  })

  power_loss()
  expect saves[shown..pressed + 1].has(listed().join("\n"))
}

test "whatever fails, she loses no step that was shown as saved" with scenarios {
  on_new_machine(() => {
    saves: List<Text> = ["", "3: floor 1, step 1", "3: floor 1, step 2", "3: floor 1, step 3"]
    expect_no_shown_move_lost(start_in_palace(3), "wsw", saves)
  })
}

test "whatever fails, a win takes her delivery and gives her the best together" with scenarios {
  on_new_machine(() => {
    write_file(file_of(9), holding(9, game_after(App.new(9), almost_win), 160).encode())
    saves: List<Text> = ["9: floor 3, step 158, best 160", "9: best 158"]
    expect_no_shown_move_lost(start("9"), "\r", saves)
  })
}

test "whatever fails, a loss that was shown as saved doesn't come back" with scenarios {
  on_new_machine(() => {
    write_file(file_of(3), holding(3, game_after(App.new(3), "w" + "ws".repeat(7))).encode())
    expect_no_shown_move_lost(start("3"), "w", ["3: floor 1, step 15", ""])
  })
}

test "a game that was resumed as saved outlasts a power cut, though its save was cut short"
    with scenarios {
  on_new_machine(() => {
    first = start_in_palace(3)
    _ = send(first, "w")
    simulate(except: [:power_loss], () => { _ = send(first, "s") })
    first.signal(:kill)
    back = screen_of(start("3"))
    power_loss()
    expect not back.contains("NOT SAVED")
    expect listed() == ["3: floor 1, step {if back.contains("Steps 2") { 2 } else { 1 }}"]
  })
}
