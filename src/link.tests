// These tests play the real main over a simulated link, on a terminal that can be resized.
import extra/tui
import server/scenarios { HostProcess, start_command, wait }
import ./main

fn screen_of(program: HostProcess) -> Text {
  var pane = tui.Pane.new(80, 24, 0)
  _ = pane.push(program.terminal_output().bytes)
  pane.frame(0).text()
}

// Sends these bytes together, and returns what the screen shows 120 ms later.
fn send(program: HostProcess, bytes: Str) -> Text {
  program.type_text(bytes)
  wait(120ms)
  screen_of(program)
}

// Starts the program, and closes the help.
fn start_in_palace(number: Int) -> HostProcess {
  program = start_command("{number}", has_terminal: true)
  wait(1s)
  expect send(program, "\r").contains("Steps 0")
  program
}

test "an arrow that arrives in pieces doesn't walk, and nor does a capital" with scenarios {
  scenarios.run(main.main, autostart: false, () => {
    program = start_in_palace(3)
    for piece in ["\x1b", "[A", "\x1b[", "D"] { expect send(program, piece).contains("Steps 0") }

    screen = send(program, "W")
    expect screen.contains("Steps 0") and screen.contains("Capitals don't walk. Is Caps Lock on?")
    walked = send(program, "w")
    expect walked.contains("Steps 1") and walked.contains("░ 28") and walked.contains("↓ Well, as")
    expect send(program, "F").contains("Which room will you forget?")
  })
}
