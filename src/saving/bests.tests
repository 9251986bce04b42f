// Her best in a palace, which is her fewest steps in a win, and how it's saved.
import server/scenarios { HostProcess, read_file_bytes, remove_file, write_file }
import /src/app { App }
import /src/helpers/machine {
  deny_folder, deny_lock, file_of, kill, listed, lock_of, on_new_machine, play_and_quit,
  put_folder_away, put_folder_back, screen_of, send, start, start_in_palace,
}
import /src/helpers/session { game_after }
import /src/save { Delivery, Save, holding }
import /test/presses { almost_win, first_floor, win }

// The same win, in 160 steps.
const slow_win = " ws" + win[1..]

// How she came to be one key from winning palace 9, whose save was at that same point.
type Arrival = resumed | resumed_with_no_lock | began_with_folder_away

// What then befell the save. A visitor is another terminal, which gets in because her lock is gone.
type Upset =
  | nothing
  | deleted
  | swapped
  | damaged
  | visitor_stays
  | visitor_leaves
  | visitor_gives_up

fn arrive(arrival: Arrival) -> HostProcess {
  match arrival {
    :resumed => start("9")
    :resumed_with_no_lock => {
      deny_lock(9)
      program = start("9")
      deny_folder(false)
      program
    }
    :began_with_folder_away => {
      put_folder_away()
      program = start_in_palace(9)
      _ = send(program, almost_win)
      put_folder_back()
      program
    }
  }
}

fn befall(upset: Upset, best: Size?) {
  match upset {
    :nothing => {}
    :deleted => remove_file(file_of(9))
    :swapped => {
      delivery = Delivery { game: game_after(App.new(9), "w"), saved_at: Moment.epoch(), visit: 2 }
      write_file(file_of(9), Save { palace: 9, delivery, best }.encode())
    }
    :damaged => write_file(file_of(9), "scribble")
    :visitor_stays | :visitor_leaves | :visitor_gives_up => {
      remove_file(lock_of(9))
      visitor = start("9")
      _ = send(visitor, if upset is :visitor_gives_up { "ry" } else { " " })
      if upset is not :visitor_stays { kill(visitor) }
    }
  }
}

fn save_now() -> Save {
  file = read_file_bytes(file_of(9)) else return Save { palace: 9 }
  save.decode(file, 9) else panic("it's damaged")
}

test "a best is her fewest steps in a win, and outlasts a loss and giving up" with scenarios {
  on_new_machine(() => {
    program = start_in_palace(9)
    for (keys, line, best) in [
      (slow_win, "That's your best here.", 160),
      (win, "That's your best here.", 158),
      (win, "Your best here is 158 steps.", 158),
      (slow_win, "Your best here is 158 steps.", 158),
      ("wa" + "da".repeat(8), "Your best here is 158 steps.", 158),
    ] {
      ended = send(program, keys)
      expect ended.contains(line) and ended.count("best here") == 1
      expect listed() == ["9: best {best}"]
      _ = send(program, "r")
    }

    _ = send(program, "wry")
    expect listed() == ["9: best 158"]
    _ = send(program, first_floor + "qy")
    expect program.wait_for_exit(1s) == 0 and listed() == ["9: floor 2, step 17, best 158"]
  })
}

test "a best that couldn't be saved goes in with a later move" with scenarios {
  on_new_machine(() => {
    program = start_in_palace(9)
    deny_folder(true)
    won = send(program, win)
    expect won.contains("That's your best here.") and won.contains("NOT SAVED")
    _ = send(program, "r")
    deny_folder(false)
    expect not send(program, "w").contains("NOT SAVED")
    expect listed() == ["9: floor 1, step 1, best 158"]
  })
}

test "a best that couldn't be read at first isn't made worse" with scenarios {
  on_new_machine(() => {
    write_file(file_of(9), Save { palace: 9, best: 159 }.encode())
    deny_folder(true)
    program = start_in_palace(9)
    _ = send(program, slow_win[..slow_win.size - 1])
    deny_folder(false)
    expect send(program, "\r").contains("Your best here is 159 steps.")
    expect listed() == ["9: best 159"]
  })
}

test "a win's best is saved beside an older delivery, which is left as it is" with scenarios {
  on_new_machine(() => {
    play_and_quit(9, "w")
    put_folder_away()
    program = start_in_palace(9)
    put_folder_back()
    ended = send(program, win)
    expect ended.contains("That's your best here.") and ended.contains("NOT SAVED")
    expect listed() == ["9: floor 1, step 1, best 158"]
    _ = send(program, "q")
    expect program.exit_code() == 0 and listed() == ["9: floor 1, step 1, best 158"]
  })
}

test "a win's best waits until another terminal has left the palace" with scenarios {
  on_new_machine(() => {
    play_and_quit(9, "w")
    put_folder_away()
    first = start_in_palace(9)
    put_folder_back()
    second = start("9")
    expect screen_of(second).contains("You're back in palace 9.")
    ended = send(first, win)
    expect ended.contains("The Queen unwraps") and ended.contains("NOT SAVED")
    expect listed() == ["9: floor 1, step 1"]
    _ = send(second, "qy")
    _ = send(first, "q")
    expect listed() == ["9: floor 1, step 1, best 158"]
  })
}

test "whatever befell the save, a win's best goes in if it may, and only her own delivery goes"
    with scenarios {
  (arrival, upset) = (each(Arrival.all), each(Upset.all))
  best: Size? = each(none, some(150), some(160))
  on_new_machine(() => {
    write_file(file_of(9), holding(9, game_after(App.new(9), almost_win), best).encode())
    program = arrive(arrival)
    befall(upset, best)
    if upset is :damaged | :visitor_stays {
      file = read_file_bytes(file_of(9))
      expect send(program, "\r").contains("NOT SAVED") and read_file_bytes(file_of(9)) == file
      return
    }

    before = save_now()
    is_marked = send(program, "\r").contains("NOT SAVED")
    has_read_save = arrival is not :began_with_folder_away
    known_best = if has_read_save { best } else { before.best }
    delivery = if upset is :nothing and has_read_save { none } else { before.delivery }
    expect save_now().encode()
      == Save { palace: 9, delivery, best: min(known_best else 158, 158) }.encode()
    expect is_marked or delivery is none
  })
}
