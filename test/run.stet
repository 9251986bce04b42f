// Plays a whole game in the built program, PROGRAM, on a terminal of its own.
import exec
import net
import settings
import tasks
import extra/tui

// The keys that win each floor of palace 9, and what the screen then shows. They're the moves of
// the player in src/courier.tests, so they change if the odds do.
const floors: [(Text, Text); 3] = [
  (" waf2ddwwaf4f3f2dsasf7f2wss ww\r", "Floor 2/3"),
  (
    " wadsaf3dwwsaawf3f6f5f2sddwa7dss a f5f1df3wf2aaf7wf6df5f7af6df5af6df3asddw5f6saa"
      + "wf5f3f7f1sddwaf3f5dss6s3 wwa\rdsa dwa\r",
    "Floor 3/3",
  ),
  (
    " dsf2wf3dsf3f2waaf2f3df4dasf3wdf4asddf3f4f5asawwd6aa dd f2wa5f7sas5d1s5f7f1wf2f5"
      + "f4sawww4d2s4f2wsf2wf4f5f7aswf5sf4f2ddwaa5f4f2f7df5adsaf2f5df1assd4w5sf1f5waf4f1d"
      + "sd5 aw\ra4wdd aasd\r",
    "That was palace 9, and you took 158 steps.",
  ),
]

// Plays the program's output on `screen`, which is a terminal emulator, until that shows `text`.
fn wait_for(terminal: net.Conn, edit screen: tui.Pane, text: Str) {
  while not screen.frame(0).text().contains(text) {
    output = tasks.limit_waits(10s, () => terminal.next()) catch _ { none }
    _ = screen.push(output else panic("it didn't show {text}, but {screen.frame(0).text()}"))
  }
}

fn main() {
  program = settings.program("PROGRAM") else panic("PROGRAM isn't set")
  options = exec.Start {
    input: :terminal,
    output: :terminal,
    rows: 24,
    columns: 80,
    settings: [exec.EnvVar { name: "SEVEN_ROOMS_HOME", value: "saves" }],
    input_permit: exec.any_input(),
  }

  :started(child) = exec.start("{program} 9", options) else panic("it didn't start")
  terminal = Exec.stream(child, :input) else panic("it has no terminal")
  var screen = tui.Pane.new(80, 24, 0)
  wait_for(terminal, edit screen, "SEVEN ROOMS REMEMBERED")
  terminal.add("\r".bytes)
  wait_for(terminal, edit screen, "Steps 0")
  for (keys, outcome) in floors {
    terminal.add(keys.bytes)
    wait_for(terminal, edit screen, outcome)
  }

  wait_for(terminal, edit screen, "The Queen unwraps her parcel.")
  terminal.add("q".bytes)

  // Read to the end, since it can't end while the terminal's buffer is full.
  while tasks.limit_waits(10s, () => terminal.next()) is not none {}
  if not exec.wait_for_end(child) is :exited(0) { panic("it didn't end cleanly") }
}
