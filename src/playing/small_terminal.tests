// In a terminal smaller than 80 by 24 the game pauses, and she can only quit.
import random
import extra/term_ui as ui
import server/scenarios
import /src/app { App }
import /src/helpers/machine { on_new_machine, resize, send, send_burst, start_in_palace }
import /src/helpers/screen { Screen }
import /src/helpers/session { draw, press }
import /test/presses { common_keys, ways_into_modes }
import /test/wording { parcel_warning, restart_question, saved_question, unsaved_question }

// Reads past the ends of rows, since a narrow screen may break a question anywhere.
fn shows(screen: Screen, words: Str) -> Bool {
  screen.text.words().list().join("").contains(words.replace(" ", ""))
}

test "a terminal that's too small says so, and plays no keys" {
  var state = App.new(1)
  expect press(edit state, "w", (79, 24)).contains("at least 80 by 24") and state.game.steps == 0
  expect press(edit state, "w", (80, 23)).contains("at least 80 by 24") and state.game.steps == 0
  expect press(edit state, "w", (131, 45)).contains("Steps 1")
}

test "in a small terminal, no key but q does anything, unless it answers the question about quitting" {
  earlier = each(ways_into_modes)
  var start = App.new(3)
  (large, small) = (press(edit start, earlier), press(edit start, "", (60, 20)))
  expect small.contains("at least 80 by 24") == (earlier != "wq")

  for key in common_keys.filter(key => key is not "q" | "Q") {
    if earlier == "wq" and key is "y" | "Y" | "n" | "N" | "\x1b" { continue }
    var state = copy start
    expect press(edit state, key, (60, 20)) == small and press(edit state, "") == large
  }
}

test "in a small terminal, a yes never loses the parcel, and q drops its warning" with scenarios {
  on_new_machine(() => {
    program = start_in_palace(3)
    exploring = send(program, " w")
    expect exploring.contains("1    [P]")
    warned = send(program, "f1")
    expect warned.contains(parcel_warning)

    _ = resize(program, 60, 20)
    _ = send(program, "y")
    expect resize(program, 80, 24) == warned

    _ = resize(program, 60, 20)
    for key in ["q", "n", "y"] { _ = send(program, key) }
    expect program.exit_code() is none
    expect resize(program, 80, 24) == exploring
  })
}

test "in a small terminal, q quits at once if she has taken no step" with scenarios {
  on_new_machine(() => {
    program = start_in_palace(3)
    _ = resize(program, 60, 20)
    program.type_text("q")
    expect program.wait_for_exit(1s) == 0
  })
}

test "in a terminal that's too small, q quits with Caps Lock on too" {
  var state = App.new(3), session = ui.Session.new((40, 10))
  session.send_keys("Q")
  _ = draw(edit session, edit state)
  expect session.has_quit()
}

test "in a small terminal, q asks first, and the question is still there when it grows"
    with scenarios {
  on_new_machine(() => {
    program = start_in_palace(3)
    _ = send(program, "w")
    small = resize(program, 60, 20)
    expect small.contains("at least 80 by 24")

    asked = send(program, "q")
    expect program.exit_code() is none
    expect asked.contains(saved_question(3)) and asked.contains("y quit   n play on")
    expect send(program, "n") == small
    expect send(program, "Q") == asked

    grown = resize(program, 80, 24)
    expect grown.contains("Steps 1") and grown.contains(saved_question(3))
    program.type_text("y")
    expect program.wait_for_exit(1s) == 0
  })
}

test "the question about quitting survives shrinking, and n or Esc takes it away" {
  var state = App.new(3)
  exploring = press(edit state, "w")
  _ = press(edit state, "q")
  expect press(edit state, "", (60, 20)).contains(saved_question(3))
  expect press(edit state, each("n", "N", "\x1b"), (60, 20)).contains("at least 80 by 24")
  expect press(edit state, "") == exploring
}

test "at every small size, y quits just if the whole question is on the screen" {
  (is_saved, words) = each((true, saved_question(3)), (false, unsaved_question))
  var asked = App.new(3)
  asked.is_saved = is_saved
  _ = press(edit asked, "wq")
  for columns in 0..80 {
    for rows in 0..24 {
      var state = copy asked
      is_shown = shows(press(edit state, "", (columns, rows)), words)
      _ = press(edit state, "y", (columns, rows))
      expect (state.mode is :finished) == is_shown
      expect is_shown or columns * rows < 50
    }
  }
}

test "in a terminal too small for any question, Ctrl-C still leaves" with scenarios {
  on_new_machine(() => {
    program = start_in_palace(3)
    _ = send(program, "w")
    _ = resize(program, 5, 1)
    _ = send_burst(program, "qy")
    program.type_text("\x03")
    expect program.wait_for_exit(1s) == 130
  })
}

test "whatever the sizes, only her yes to a question on the screen ends a game or loses the parcel" {
  earlier = each(ways_into_modes + [""])
  (widths, heights) = ([0, 1, 7, 20, 31, 60, 79, 80, 80, 120], [0, 1, 2, 5, 20, 23, 24, 24, 24, 40])
  choices = "qqQrryyyn\x1bwf1?\r"
  var dice = random.new(1)
  for _ in 0..40 {
    var state = App.new(3), session = ui.Session.new((80, 24))
    _ = press(edit state, earlier)
    for step in 0..12 {
      if step % 3 == 0 {
        session.resize((widths[dice.below(10)], heights[dice.below(10)]))
      }

      seen = draw(edit session, edit state)
      (was, at) = (state.game, dice.below(choices.size))
      key = choices[at..at + 1]
      session.send_keys(key, uses_alt: false)
      _ = draw(edit session, edit state)

      has_delivery = was.steps > 0 and was.ending is none
      expect session.has_quit()
        == ((key is "q" | "Q" and not has_delivery)
          or (key == "y" and shows(seen, saved_question(3))))
      expect (was.is_within_reach(:parcel) and not state.game.is_within_reach(:parcel))
        == (key == "y" and shows(seen, "Forget it anyway?"))
      expect (has_delivery and state.game.steps < was.steps)
        == (key == "y" and shows(seen, restart_question))
      if session.has_quit() { break }
    }
  }
}
