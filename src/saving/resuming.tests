// Stopping the program and starting it again: what is saved, and what she comes back to.
import server/scenarios
import /src/helpers/machine {
  kill, listed, on_new_machine, play_and_quit, resize, screen_of, send, start, start_in_palace,
}
import /test/presses { drain_flask_in_199, fill_mind_in_39 }
import /test/wording {
  help_title, nothing_to_bring_back, parcel_warning, saved_question, well_again,
}

// The status line, the plan, the rules and the list of rooms.
fn game_part(screen: Str) -> List<Text> { screen.lines()[..18].map(line => Text(line)) }

test "after a kill she's back in the same rooms, with the same luck" with scenarios {
  on_new_machine(() => {
    first = start_in_palace(39)
    left = send(first, fill_mind_in_39)
    kill(first)

    second = start(each("39", ""))
    back = screen_of(second)
    expect back.contains("Steps 16") and back.contains("█ 30")
    expect back.contains("You're back in palace 39.") and game_part(back) == game_part(left)
    onward = send(second, "d3")
    expect onward.contains("Pear trees grow") and onward.contains("░ 28")
    expect listed() == ["39: floor 1, step 17"]
  })
}

test "u still works after a kill, and what it brings back is saved" with scenarios {
  on_new_machine(() => {
    first = start_in_palace(3)
    before = send(first, "ww")
    _ = send(first, "f1")
    kill(first)

    second = start("3")
    expect send(second, "u").contains(well_again)
    kill(second)

    again = send(start("3"), "u")
    expect again.contains(nothing_to_bring_back) and game_part(again) == game_part(before)
  })
}

test "a resumed game has no question open, and giving it up removes it" with scenarios {
  on_new_machine(() => {
    first = start_in_palace(3)
    expect send(first, " wf1").contains(parcel_warning)
    first.type_text("\x03")
    expect first.wait_for_exit(1s) == 130

    second = start("3")
    expect send(second, "y").contains("1    [P]")
    expect send(second, "q").contains(saved_question(3))
    expect resize(second, 60, 20).contains(saved_question(3))
    _ = resize(second, 80, 24)
    expect send(second, "nrn").contains("Steps 1") and listed() == ["3: floor 1, step 1"]
    again = send(second, "ry")
    expect again.contains("Steps 0") and again.contains("Hand  parcel") and listed() == []
  })
}

test "nothing is saved before her first step, and then moves that aren't steps are too"
    with scenarios {
  on_new_machine(() => {
    first = start_in_palace(3)
    _ = send(first, " ")
    expect listed() == []
    left = send(first, " ws f2")
    kill(first)
    expect game_part(screen_of(start("3"))) == game_part(left)
  })
}

test "a thirst warning takes the greeting's place, and a game that ended doesn't come back"
    with scenarios {
  on_new_machine(() => {
    play_and_quit(199, drain_flask_in_199)
    second = start("199")
    back = screen_of(second)
    expect back.contains("Steps 30") and back.contains("░ 0 ") and not back.contains("You're back")
    expect back.contains("You're too thirsty to go on. Your next step has to reach a Well.")
    ended = send(second, "w")
    expect ended.contains("you took 31 steps") and not ended.contains("best")
    kill(second)

    third = start("199")
    expect screen_of(third).contains(help_title) and send(third, "\r").contains("Steps 0")
  })
}
