// Lays out the screen, and passes keys to the app.
import extra/term_ui as ui
import extra/tui { Event, Run, Style }
import ./app { App, Input, Mode }
import ./game { Ending, Game, flask_size }
import ./guide
import ./help
import ./keys
import ./plan
import ./room { Floor, memory_size }
import ./styles { alarm, bold, faint, notice }
import ./typing

const screen_width = 80
const screen_height = 24

// The gauge turns red when it's down to this many sips.
const low_water = 8

const quit_hints = "y quit   n play on"

// How much of the game the terminal has room for. Unless that's everything, the game is paused,
// since a warning might not be seen.
type Fit = everything | quit_question | nothing

// `play` makes a move, and may save it.
pub fn show(edit state: App, play: fn(edit App, Input)) {
  ui.with_size((columns, rows) => {
    fit = fit_of(state, columns, rows)
    typing.watch_question(state, is_shown: fit is not :nothing)

    // Unlike intercept_keys, on_event also gets the front of a key that was cut short.
    ui.on_event(event => handle_key(edit state, event, fit, play))
    if fit is :everything {
      full_screen(state, columns, rows)
    } else {
      small_screen(state, columns)
    }
  })
}

fn fit_of(state: App, columns: Size, rows: Size) -> Fit {
  if columns >= screen_width and rows >= screen_height { return :everything }
  if state.mode is not :confirming_quit or columns == 0 { return :nothing }
  if tui.wrap([quit_run(state)], columns).size <= rows { :quit_question } else { :nothing }
}

// Returns false to pass the key on to the event loop, which ends the program at Ctrl-C and suspends
// it at Ctrl-Z. A game that's paused only passes on Ctrl-C.
fn handle_key(edit state: App, event: Event, fit: Fit, play: fn(edit App, Input)) -> Bool {
  if keys.input_for(event) is some(input) {
    if is_allowed(fit, state.mode, input) and not typing.is_blind_yes(state, input) {
      play(edit state, input)
      if state.mode is :finished { ui.quit() }
    }

    return true
  }

  fit is not :everything and event is not :key(:char('c'), :ctrl)
}

// While the game is paused, all that she can do is quit.
table is_allowed(fit: Fit, mode: Mode, input: Input) -> Bool {
  :everything    | _                | _              => true
  _              | _                | :quit          => true
  :quit_question | _                | :yes           => true
  _              | :confirming_quit | :no or :cancel => true
  _              | _                | _              => false
}

fn small_screen(state: App, columns: Size) {
  if state.mode is :confirming_quit {
    hints = Run { text: "  {quit_hints}", style: faint }
    ui.canvas((edit frame) => {
      for row, runs in tui.wrap([quit_run(state), hints], columns) { frame.put_row(0, row, runs) }
    })
  } else {
    ui.text("Make the terminal at least {screen_width} by {screen_height}, or press q to quit.")
  }
}

fn full_screen(state: App, columns: Size, rows: Size) {
  margins = ((columns - screen_width) / 2, (rows - screen_height) / 2)
  ui.column(height: :fill, padding: margins, () => {
    if state.mode is :reading_help { help.page(state.is_saved) } else { game_screen(state) }
  })
}

fn game_screen(state: App) {
  status_line(state.game)
  ui.row(height: :fixed(plan.height), gap: 1, () => {
    ui.canvas(width: :fixed(plan.width), (edit frame) => {
      plan.draw(edit frame, state.game.rooms, state.game.floor, state.game.place)
    })

    ui.column(width: :fill, () => guide.rules_panel(state.game, state.is_saved))
  })

  memory_line(state.game)
  if state.game.ending is some(ending) { return ending_lines(state, ending) }
  question(state)
  ui.spacer()
  message_line(state)
  if key_hints(state.mode) is some(hints) { ui.label(hints, style: faint) }
}

fn message_line(state: App) {
  if not state.message.is_empty() {
    ui.label(state.message, style: notice)
  } else if guide.thirst_warning(state.game) is some(warning) {
    ui.label(warning, style: alarm)
  } else if state.is_just_back {
    ui.label("You're back in palace {state.palace}.", style: notice)
  } else if state.mode is :exploring {
    ui.label(guide.room_hint(state.game))
  }
}

fn status_line(game: Game) {
  water_style = if game.water <= low_water { alarm } else { Style { color: :cyan } }
  var runs: List<Run> = [
    Run { text: "Floor {Int(game.floor) + 1}/{Floor.all.size}  Steps {game.steps}  Water " },
    Run { text: "█".repeat(game.water), style: water_style },
    Run { text: "░".repeat(flask_size - game.water), style: faint },
    Run { text: " {game.water}".pad_end(3), style: water_style },
    Run { text: "  Hand " },
  ]
  runs.push(match game.hand {
    some(item) => Run { text: " {item.title} ", style: plan.item_style(item) }
    none => Run { text: "empty", style: faint }
  })

  ui.styled_text(runs, wraps: false)
}

fn ending_lines(state: App, ending: Ending) {
  ui.spacer()
  match ending {
    :delivered => {
      ui.label(
        "The Queen unwraps her parcel. It's a map of the palace, quite blank.",
        style: notice,
      )
      if state.game.has_ever_lost_parcel { ui.label("She asks why it smells of the Vault.") }
    }
    :parched =>
      ui.label("Your flask is dry. You sit down, and the palace forgets you.", style: alarm)
  }

  ui.label("That was palace {state.palace}, and you took {state.game.steps} steps.")
  if state.has_new_best() {
    ui.label("That's your best here.", style: notice)
  } else if state.earlier_best is some(best) {
    ui.label("Your best here is {best} steps.")
  }

  ui.spacer()
  ui.label("p play the next palace   r this one again   q quit", style: faint)
}

fn memory_line(game: Game) {
  var runs = List<Run>()
  for number in 1..=memory_size {
    runs.push(
      if game.place_of(number) is some(place) {
        kind = game.rooms[place].kind
        Run { text: " {number} {kind.title}".pad_end(10), style: plan.kind_style(kind) }
      } else {
        Run { text: " {number} ·".pad_end(10), style: faint }
      }
    )
    runs.push(Run { text: " " })
  }

  ui.styled_text(runs, wraps: false)
}

fn quit_question(state: App) -> Text {
  if not state.is_saved { return "Quit, and lose what isn't saved?" }
  "Stop here? Palace {state.palace} is saved."
}

fn quit_run(state: App) -> Run { Run { text: quit_question(state), style: bold } }

fn question(state: App) {
  match state.mode {
    :exploring => guide.door_lines(state.game)
    :forgetting(none) => ui.label("Which room will you forget?", style: bold)
    :forgetting(some(side)) => {
      // The choices can take up the row for the key hints, so those are on this one.
      ui.row(() => {
        ui.label("Your mind is full. Which room will you forget, to go {side.name}?", style: bold)
        ui.spacer()
        ui.label("1-7, or esc to stay", style: faint)
      })

      guide.choice_lines(state.game, side)
    }
    :confirming_quit => ui.label(quit_question(state), style: bold)
    :confirming_restart => ui.label("Give up this delivery and begin again?", style: bold)
    :reading_help | :finished => {}
    :gazing => ui.label("Which room will you step into?", style: bold)
    :warning(place, _) => {
      kind = state.game.rooms[place].kind
      ui.label("Your parcel is in that {kind.title}! Forget it anyway?", style: alarm)
      ui.label("The parcel would be lost until you build a new Vault.")
    }
  }
}

table key_hints(mode: Mode) -> Str? {
  :exploring                 => "arrows walk   f forget   space pick up, put down   enter use   ? help   q quit"
  :forgetting(some(_))       => none
  :forgetting(none)          => "1-7 forget that room   esc keep them all"
  :confirming_quit           => quit_hints
  :confirming_restart        => "y begin again   n play on"
  :reading_help or :finished => none
  :gazing                    => "1-7 step into that room   esc look away"
  :warning(_, _)             => "y forget it and lose the parcel   n pick another room   esc keep them all"
}
