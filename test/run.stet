// Plays a whole game in the built program, PROGRAM, on a terminal of its own. It then plays the
// same game again, and kills the program after every step but the last. The third time, the folder
// of saves is away when she wins. Last, she types ahead of a question.
import exec
import io
import system
import tasks
import extra/tui
import /src/app { App }
import /src/keys

// The keys that win each floor of palace 9, and what the screen then shows. They're the moves of
// the player in src/courier.tests, so they change if the odds do.
const floors: [(Text, Text); 3] = [
  (" waf2ddwwaf4f3f2dsasf7f2wss ww\r", "Floor 2/3"),
  (
    " wadsaf3dwwsaawf3f6f5f2sddwa7dss a f5f1df3wf2aaf7wf6df5f7af6df5af6df3asddw5f6saa"
      + "wf5f3f7f1sddwaf3f5dss6s3 wwa\rdsa dwa\r",
    "Floor 3/3",
  ),
  (
    " dsf2wf3dsf3f2waaf2f3df4dasf3wdf4asddf3f4f5asawwd6aa dd f2wa5f7sas5d1s5f7f1wf2f5"
      + "f4sawww4d2s4f2wsf2wf4f5f7aswf5sf4f2ddwaa5f4f2f7df5adsaf2f5df1assd4w5sf1f5waf4f1d"
      + "sd5 aw\ra4wdd aasd\r",
    "That was palace 9, and you took 158 steps.",
  ),
]

const last_line = "p play the next palace   r this one again   q quit"

// `screen` is a terminal emulator.
type Running { child: exec.Child, screen: tui.Pane }

fn options(folder: system.Setting) -> exec.Start {
  exec.Start { settings: [exec.EnvVar { name: "SEVEN_ROOMS_HOME", value: folder }] }
}

fn start(folder: system.Setting) -> Running {
  program = Env.get("PROGRAM") else panic("PROGRAM isn't set")
  on_terminal = exec.Start {
    ..options(folder),
    input: :terminal,
    output: :terminal,
    rows: 24,
    columns: 80,
    input_permit: exec.any_input(),
  }

  :started(child) = exec.start("{program} 9", on_terminal) else panic("it didn't start")
  Running { child, screen: tui.Pane.new(80, 24, 0) }
}

fn Running.text(self) -> Text { @screen.frame(0).text() }

// Presses these keys, and plays the program's output on the screen until that shows `text`.
fn Running.press(edit self, presses: Str, text: Str) {
  terminal = Exec.stream(@child, :input) else panic("it has no terminal")
  terminal.add(presses.bytes)
  while not @text().contains(text) {
    output = tasks.limit_waits(10s, () => terminal.next()) catch _ { none }
    _ = @screen.push(output else panic("it didn't show {text}, but {@text()}"))
  }
}

fn start_afresh(folder: system.Setting) -> Running {
  var running = start(folder)
  running.press("", "SEVEN ROOMS REMEMBERED")
  running.press("\r", "Steps 0")
  running
}

fn Running.quit(self) {
  terminal = Exec.stream(@child, :input) else panic("it has no terminal")
  terminal.add("q".bytes)

  // Read to the end, since it can't end while the terminal's buffer is full.
  while tasks.limit_waits(10s, () => terminal.next()) is not none {}
  if not exec.wait_for_end(@child) is :exited(0) { panic("it didn't end cleanly") }
}

fn expect_best_listed(folder: system.Setting) {
  program = Env.get("PROGRAM") else panic("PROGRAM isn't set")
  listed = exec.output("{program} --list", options(folder), timeout: 10s)
  if listed != "9: best 158\n" { panic("it listed {listed}") }
}

// Returns the last screen.
fn play_through() -> Text {
  var running = start_afresh("unbroken")
  for (presses, outcome) in floors { running.press(presses, outcome) }
  running.press("", "The Queen unwraps her parcel.")
  running.press("", last_line)
  running.quit()
  running.text()
}

// `model` is only there to say which keys are steps. Returns the last screen.
fn play_with_kills() -> Text {
  var running = start_afresh("killed"), model = App.new(9), presses = ""
  for key in floors.map(floor => floor.0).join("").chars {
    steps = model.game.steps
    event = tui.Event.key(if key == '\r' { :enter } else { :char(key) }, :plain)
    model.handle(keys.input_for(event) else panic("{key} means nothing"))
    presses.push_char(key)
    if model.game.steps == steps or model.game.steps == 158 { continue }

    status = "Steps {model.game.steps} "
    running.press(replace(edit presses, ""), status)
    _ = exec.stop(running.child, :kill, 10s)
    running = start("killed")
    running.press("", status)
  }

  running.press(presses, last_line)
  running.text()
}

fn win_with_folder_away() {
  var running = start_afresh("moved")
  presses = floors.map(floor => floor.0).join("")
  running.press(presses.trim_suffix("\r"), "Steps 158 ")
  io.rename("moved", "aside")
  io.save("moved", "a plain file")
  running.press("\r", last_line)
  if not running.text().contains("NOT SAVED") { panic("it ended at {running.text()}") }

  io.remove("moved")
  io.rename("aside", "moved")
  running.quit()
}

fn type_ahead() {
  var running = start_afresh("hurried")
  for burst in ["ry", "r{"x".repeat(5000)}y"] {
    running.press("w", "Steps 1")
    running.press(burst, "Give up this delivery and begin again?")
    running.press("?", "SEVEN ROOMS REMEMBERED")
    running.press("\r", "Steps 1")

    // However soon it comes after the question, a y answers it.
    running.press("r", "Give up this delivery and begin again?")
    running.press("y", "Steps 0")
  }

  running.quit()
}

fn main() {
  (unbroken, killed) = (play_through(), play_with_kills())
  if killed != unbroken or not killed.contains("░ 22 ") { panic("it ended at {killed}") }
  expect_best_listed("killed")

  win_with_folder_away()
  expect_best_listed("moved")

  type_ahead()
}
