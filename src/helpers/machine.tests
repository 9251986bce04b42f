// Runs the real main on a simulated machine, whose terminals and disk a test controls.
import io
import server/scenarios {
  HostProcess, main_host, read_file_bytes, run_command, start_command, wait,
}
import extra/tui
import /src/main

// Runs a scene on a machine where the folder of saves doesn't exist yet.
pub fn on_new_machine(scene: fn()) {
  scenarios.run(main.main, autostart: false, settings: ["SEVEN_ROOMS_HOME=saves"], scene)
}

// ## Starting and stopping

pub fn start(arguments: Str) -> HostProcess {
  program = start_command(arguments, has_terminal: true)
  wait(1s)
  program
}

// Starts a palace that has no delivery, and closes the help.
pub fn start_in_palace(palace: Int) -> HostProcess {
  program = start("{palace}")
  expect send_burst(program, "\r").contains("Steps 0")
  program
}

// Begins a palace, sends these keys, and quits.
pub fn play_and_quit(palace: Int, keys: Str) {
  program = start_in_palace(palace)
  _ = send(program, "{keys}qy")
  expect program.wait_for_exit(1s) == 0
}

pub fn kill(program: HostProcess) {
  program.signal(:kill)
  expect program.wait_for_exit(1s) is not none
}

// ## The terminal
// Each of these returns what the screen then shows.

pub fn screen_of(program: HostProcess) -> Text {
  var pane = tui.Pane.new(80, 24, 0)
  _ = pane.push(program.terminal_output().bytes)
  pane.frame(0).text()
}

// Sends these keys as a player would, who looks at the screen before each y.
pub fn send(program: HostProcess, keys: Str) -> Text {
  for piece in keys.replace("y", "\ny").split('\n') { _ = send_burst(program, piece) }
  screen_of(program)
}

// Sends these keys in one write. The usual pause gives the disk time to save each one's move.
pub fn send_burst(program: HostProcess, keys: Str, pause: Duration? = none) -> Text {
  program.type_text(keys)
  wait(pause else (100ms + 50ms * keys.size))
  screen_of(program)
}

pub fn resize(program: HostProcess, columns: Int, rows: Int) -> Text {
  program.resize(columns, rows)
  wait(120ms)
  screen_of(program)
}

// ## Looking at the folder of saves

pub fn file_of(palace: Int) -> Text { "saves/palace-{palace}.save" }

pub fn lock_of(palace: Int) -> Text { "saves/palace-{palace}.lock" }

pub fn saved_bytes(palace: Int) -> List<u8> {
  read_file_bytes(file_of(palace)) else panic("it wasn't saved")
}

// The lines that --list prints.
pub fn listed() -> List<Text> {
  outcome = run_command("--list")
  expect outcome.exit_code == 0 and outcome.stderr == ""
  outcome.stdout.lines().map(line => Text(line))
}

pub fn is_open_elsewhere(palace: Int) -> Bool {
  outcome = run_command("{palace}")
  expect outcome.exit_code == 1  // If it's free, then it has no terminal.
  outcome.stderr.contains("palace {palace} is open in another terminal")
}

pub fn disk_changes_tried() -> Int { main_host().edit_disk(disk => disk.changes_tried) }

// ## Upsetting the folder of saves

// Denies the program the folder, or else allows it everything again.
pub fn deny_folder(is_denied: Bool) {
  main_host().edit_disk(disk => {
    disk.denied = if is_denied { ["saves"] } else { [] }
  })
}

// Denies it just this palace's lock, until `deny_folder(false)`.
pub fn deny_lock(palace: Int) {
  main_host().edit_disk(disk => { disk.denied = [lock_of(palace)] })
}

pub fn delete_folder() { main_host().run_function(() => io.remove_tree("saves")) }

// Moves the folder aside, and puts a plain file in its place.
pub fn put_folder_away() {
  main_host().run_function(() => {
    io.rename("saves", "aside")
    io.save("saves", "a plain file")
  })
}

pub fn put_folder_back() {
  main_host().run_function(() => {
    io.remove("saves")
    io.rename("aside", "saves")
  })
}
