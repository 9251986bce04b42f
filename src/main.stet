// seven-rooms
//
// A game about a palace where only the rooms that you remember stay fixed.
import cli
import io
import screen_io { ScreenIo }
import terminal
import extra/term_ui as ui
import ./room { Doors, Place, Room, Rooms }
import ./view

// Carry a parcel to the Queen, through a palace where only seven rooms stay fixed.
data Options is cli.Cli {}

// How long the program has to finish after a signal such as SIGTERM.
const time_to_stop = 5s

const entrance = Place { x: 2, y: 4 }

// Takes over the terminal, runs the view until it ends, and then puts the terminal back.
fn run_on_screen(edit rooms: Rooms) -> ui.Ending {
  (ending, received) = terminal.full_screen(time_to_stop, screen => with ScreenIo = screen.io() {
    ui.run(edit rooms, (edit draft, edit provider) => with ui.View = edit provider {
      view.show(draft, entrance)
    })
  })

  // If a signal stopped the program, it exits by that signal once main has returned.
  if received is some(signal) { Signals.exit_with_signal(signal) }
  ending
}

fn main() -> u8 {
  _ = cli.read<Options>("seven-rooms") catch e { return cli.report(e) }
  doors = Doors { north: :open, east: :open, south: :wall, west: :open }
  var rooms = Map.of_pairs([(entrance, Room { number: 1, kind: :well, doors })])
  ending = run_on_screen(edit rooms) catch e {
    return io.report(1, "seven-rooms: can't use the terminal: {e}")
  }

  match ending {
    :quit => 0
    :interrupted => 130  // as a shell reports Ctrl-C
  }
}
