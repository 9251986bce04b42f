// seven-rooms
//
// A game about a palace where only the rooms that you remember stay fixed.
import cli
import io
import screen_io { ScreenIo }
import terminal
import extra/term_ui as ui
import ./app { App, is_no_worse }
import ./folder
import ./keeper { Keeper, Unavailable }
import ./typing { Backlog, Typing }
import ./view

// **A damaged save is never written or removed, and a best never gets worse.** Whatever the program
// writes takes the place of a save that it has just read whole.
claim before folder.write(now) {
  last folder.read(now.palace) returned :whole(was) and is_no_worse(now.best, was.best)
}

claim never uses files except [files.read, folder.write, folder.lock, folder.sync]

// Carry a parcel to the Queen, through a palace where only seven rooms stay fixed.
data Options {
  palace: Int?,  // a number. With none, the delivery that was saved last is resumed
  new: Bool,     // begin a random palace that has nothing saved
  list: Bool,    // print each palace that has something saved
}
  where [palace is not none, new, list].count(is_given => is_given) <= 1,
    "a palace's number, --new and --list exclude one another"

Options is cli.Cli { palace as "PALACE" }

// How long the program has to finish after a signal such as SIGTERM.
const time_to_stop = 5s

// A random palace has a short number, so that it's easy to pass on.
const random_palaces = 1_000_000

// Takes over the terminal, runs the view until it ends, and then puts the terminal back.
fn run_on_screen(edit saver: Keeper, edit app: App) -> ui.Ending {
  // Keys are pressed quickly here, and Esc and a letter mustn't be read as Alt.
  options = ui.Options { uses_mouse: false, uses_alt: false }
  (ending, received) = terminal.full_screen(time_to_stop, screen => with ScreenIo = screen.io() {
    with Typing = Backlog.new(), ScreenIo = typing.Watch {} {
      // ui.run would undo a move after a panic, but couldn't undo its save.
      ui.run_without_undo(options, (edit provider) => with ui.View = edit provider {
        view.show(edit app, (edit current, input) => saver.play(edit current, input))
      })
    }
  })

  // If a signal stopped the program, it exits by that signal once main has returned.
  if received is some(signal) { Signals.exit_with_signal(signal) }
  ending
}

fn print_list() -> u8 {
  io.write_stdout(folder.listing()) catch e {
    return io.report(1, "seven-rooms: can't list the saves: {e}")
  }

  0
}

fn open_random() -> (Keeper, App) { keeper.open_unplayed(Random.below(random_palaces)) }

fn refuse(palace: Int, reason: Unavailable) -> u8 {
  io.print_error(match reason {
    :open_elsewhere => "seven-rooms: palace {palace} is open in another terminal"
    :damaged(file) =>
      "seven-rooms: palace {palace}'s save is damaged. To begin afresh, delete {file}"
  })

  1
}

fn main() -> u8 {
  options = cli.read<Options>("seven-rooms") catch e { return cli.report(e) }
  if options.list { return print_list() }
  var (saver, app) = match options.palace {
    some(palace) => keeper.open(palace) catch reason { return refuse(palace, reason) }
    none if options.new => open_random()
    none => keeper.open_latest() else open_random()
  }

  if not app.is_just_back { app.handle(:help) }
  ending = run_on_screen(edit saver, edit app) catch e {
    return io.report(1, "seven-rooms: can't use the terminal: {e}")
  }

  match ending {
    :quit => 0
    :interrupted => 130  // as a shell reports Ctrl-C
  }
}
