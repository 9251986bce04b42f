// Plays a whole game in the built program, PROGRAM, on a terminal of its own. It then plays the
// same game again, and kills the program after every step but the last. The third time, the folder
// of saves is away when she wins. Last, she types ahead of a question.
import exec
import io
import system
import tasks
import extra/tui
import /src/app { App }
import /src/keys
import ./presses { almost_win, first_floor, second_floor, third_floor, win }
import ./wording { help_title, restart_question }

// The keys that win each floor of palace 9, and what the screen then shows.
const floors: [(Text, Text); 3] = [
  (first_floor, "Floor 2/3"),
  (second_floor, "Floor 3/3"),
  (third_floor, "That was palace 9, and you took 158 steps."),
]

const last_line = "p play the next palace   r this one again   q quit"

// `screen` is a terminal emulator.
type Running { child: exec.Child, screen: tui.Pane }

fn options(folder: system.Setting) -> exec.Start {
  exec.Start { settings: [exec.EnvVar { name: "SEVEN_ROOMS_HOME", value: folder }] }
}

fn start(folder: system.Setting) -> Running {
  program = Env.get("PROGRAM") else panic("PROGRAM isn't set")
  on_terminal = exec.Start {
    ..options(folder),
    input: :terminal,
    output: :terminal,
    rows: 24,
    columns: 80,
    input_permit: exec.any_input(),
  }

  :started(child) = exec.start("{program} 9", on_terminal) else panic("it didn't start")
  Running { child, screen: tui.Pane.new(80, 24, 0) }
}

fn Running.text(self) -> Text { @screen.frame(0).text() }

// Presses these keys, and plays the program's output on the screen until that shows `text`.
fn Running.press(edit self, presses: Str, text: Str) {
  terminal = Exec.stream(@child, :input) else panic("it has no terminal")
  terminal.add(presses.bytes)
  while not @text().contains(text) {
    output = tasks.limit_waits(10s, () => terminal.next()) catch _ { none }
    _ = @screen.push(output else panic("it didn't show {text}, but {@text()}"))
  }
}

fn start_afresh(folder: system.Setting) -> Running {
  var running = start(folder)
  running.press("", help_title)
  running.press("\r", "Steps 0")
  running
}

fn Running.quit(self) {
  terminal = Exec.stream(@child, :input) else panic("it has no terminal")
  terminal.add("q".bytes)

  // Read to the end, since it can't end while the terminal's buffer is full.
  while tasks.limit_waits(10s, () => terminal.next()) is not none {}
  if not exec.wait_for_end(@child) is :exited(0) { panic("it didn't end cleanly") }
}

fn expect_best_listed(folder: system.Setting) {
  program = Env.get("PROGRAM") else panic("PROGRAM isn't set")
  listed = exec.output("{program} --list", options(folder), timeout: 10s)
  if listed != "9: best 158\n" { panic("it listed {listed}") }
}

// Returns the last screen.
fn play_through() -> Text {
  var running = start_afresh("unbroken")
  for (presses, outcome) in floors { running.press(presses, outcome) }
  running.press("", "The Queen unwraps her parcel.")
  running.press("", last_line)
  running.quit()
  running.text()
}

// `model` is only there to say which keys are steps. Returns the last screen.
fn play_with_kills() -> Text {
  var running = start_afresh("killed"), model = App.new(9), presses = ""
  for key in win.chars {
    steps = model.game.steps
    event = tui.Event.key(if key == '\r' { :enter } else { :char(key) }, :plain)
    model.handle(keys.input_for(event) else panic("{key} means nothing"))
    presses.push_char(key)
    if model.game.steps == steps or model.game.steps == 158 { continue }

    status = "Steps {model.game.steps} "
    running.press(replace(edit presses, ""), status)
    _ = exec.stop(running.child, :kill, 10s)
    running = start("killed")
    running.press("", status)
  }

  running.press(presses, last_line)
  running.text()
}

fn win_with_folder_away() {
  var running = start_afresh("moved")
  running.press(almost_win, "Steps 158 ")
  io.rename("moved", "aside")
  io.save("moved", "a plain file")
  running.press("\r", last_line)
  if not running.text().contains("NOT SAVED") { panic("it ended at {running.text()}") }

  io.remove("moved")
  io.rename("aside", "moved")
  running.quit()
}

fn type_ahead() {
  var running = start_afresh("hurried")
  for burst in ["ry", "r{"x".repeat(5000)}y"] {
    running.press("w", "Steps 1")
    running.press(burst, restart_question)
    running.press("?", help_title)
    running.press("\r", "Steps 1")

    // However soon it comes after the question, a y answers it.
    running.press("r", restart_question)
    running.press("y", "Steps 0")
  }

  running.quit()
}

fn main() {
  (unbroken, killed) = (play_through(), play_with_kills())
  if killed != unbroken or not killed.contains("░ 22 ") { panic("it ended at {killed}") }
  expect_best_listed("killed")

  win_with_folder_away()
  expect_best_listed("moved")

  type_ahead()
}
