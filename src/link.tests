// These tests play the real main over a simulated link, on a terminal that can be resized.
import server/scenarios
import /test/wording { forget_question, parcel_warning, saved_question }
import ./helpers/machine { on_new_machine, resize, send, send_burst, start_in_palace }

test "an arrow that arrives in pieces doesn't walk, and nor does a capital" with scenarios {
  on_new_machine(() => {
    program = start_in_palace(3)
    for piece in ["\x1b", "[A", "\x1b[", "D"] {
      expect send_burst(program, piece, pause: 120ms).contains("Steps 0")
    }

    screen = send(program, "W")
    expect screen.contains("Steps 0") and screen.contains("Capitals don't walk. Is Caps Lock on?")
    walked = send(program, "w")
    expect walked.contains("Steps 1") and walked.contains("░ 28") and walked.contains("↓ Well, as")
    expect send(program, "F").contains(forget_question)
  })
}

test "in a small terminal, q asks first, and the question is still there when it grows"
    with scenarios {
  on_new_machine(() => {
    program = start_in_palace(3)
    _ = send(program, "w")
    small = resize(program, 60, 20)
    expect small.contains("at least 80 by 24")

    asked = send(program, "q")
    expect program.exit_code() is none
    expect asked.contains(saved_question(3)) and asked.contains("y quit   n play on")
    expect send(program, "n") == small
    expect send(program, "Q") == asked

    grown = resize(program, 80, 24)
    expect grown.contains("Steps 1") and grown.contains(saved_question(3))
    program.type_text("y")
    expect program.wait_for_exit(1s) == 0
  })
}

test "in a small terminal, q quits at once if she has taken no step" with scenarios {
  on_new_machine(() => {
    program = start_in_palace(3)
    _ = resize(program, 60, 20)
    program.type_text("q")
    expect program.wait_for_exit(1s) == 0
  })
}

test "in a small terminal, a yes never loses the parcel, and q drops its warning" with scenarios {
  on_new_machine(() => {
    program = start_in_palace(3)
    exploring = send(program, " w")
    expect exploring.contains("1    [P]")
    warned = send(program, "f1")
    expect warned.contains(parcel_warning)

    _ = resize(program, 60, 20)
    _ = send(program, "y")
    expect resize(program, 80, 24) == warned

    _ = resize(program, 60, 20)
    for key in ["q", "n", "y"] { _ = send(program, key) }
    expect program.exit_code() is none
    expect resize(program, 80, 24) == exploring
  })
}

test "in a terminal too small for any question, Ctrl-C still leaves" with scenarios {
  on_new_machine(() => {
    program = start_in_palace(3)
    _ = send(program, "w")
    _ = resize(program, 5, 1)
    _ = send_burst(program, "qy")
    program.type_text("\x03")
    expect program.wait_for_exit(1s) == 130
  })
}
