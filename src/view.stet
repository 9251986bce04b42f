// Lays out the screen, and passes keys to the app.
import extra/term_ui as ui
import extra/tui { Run, Style }
import ./app { App, Input, Mode }
import ./game { Ending, Game, flask_size }
import ./guide
import ./help
import ./keys
import ./plan
import ./room { Floor, memory_size }
import ./styles { alarm, bold, faint, notice }
import ./typing

const screen_width = 80
const screen_height = 24

// The gauge turns red when it's down to this many sips.
const low_water = 8

const quit_hints = "y quit   n play on"

fn quit_question(state: App) -> Text {
  if not state.is_saved { return "Quit, and lose what isn't saved?" }
  "Stop here? Palace {state.palace} is saved."
}

// `play` makes a move, and may save it.
pub fn show(edit state: App, play: fn(edit App, Input)) {
  ui.with_size((columns, rows) => {
    if columns < screen_width or rows < screen_height {
      return small_screen(edit state, columns, rows, play)
    }

    typing.watch_question(state, is_shown: true)

    // Unlike intercept_keys, on_event also gets the front of a key that was cut short.
    ui.on_event(event => {
      obey(edit state, keys.input_for(event) else return false, play)
      true
    })

    margins = ((columns - screen_width) / 2, (rows - screen_height) / 2)
    ui.column(height: :fill, padding: margins, () => {
      if state.mode is :reading_help { help.page(state.is_saved) } else { game_screen(state) }
    })
  })
}

fn obey(edit state: App, input: Input, play: fn(edit App, Input)) {
  if typing.is_blind_yes(state, input) { return }
  play(edit state, input)
  if state.mode is :finished { ui.quit() }
}

// The game is paused here, since a warning might not be seen. All that she can do is quit.
fn small_screen(edit state: App, columns: Size, rows: Size, play: fn(edit App, Input)) {
  is_asking = state.mode is :confirming_quit
  question_text = quit_question(state)
  asking = Run { text: question_text, style: bold }
  is_question_whole = columns > 0 and tui.wrap([asking], columns).size <= rows
  typing.watch_question(state, is_shown: is_asking and is_question_whole)
  if is_asking {
    hints = Run { text: "  {quit_hints}", style: faint }
    ui.canvas((edit frame) => {
      for row, runs in tui.wrap([asking, hints], columns) { frame.put_row(0, row, runs) }
    })
  } else {
    ui.text("Make the terminal at least {screen_width} by {screen_height}, or press q to quit.")
  }

  ui.on_event(event => {
    match keys.input_for(event) {
      some(:quit) => obey(edit state, :quit, play)
      some(:yes) if is_asking and is_question_whole => obey(edit state, :yes, play)
      some(:no | :cancel) if is_asking => obey(edit state, :cancel, play)
      else => {}
    }

    // Any other key stops here. Ctrl-C goes on to the event loop, which ends the program.
    event is not :key(:char('c'), :ctrl)
  })
}

fn game_screen(state: App) {
  status_line(state.game)
  ui.row(height: :fixed(plan.height), gap: 1, () => {
    ui.canvas(width: :fixed(plan.width), (edit frame) => {
      plan.draw(edit frame, state.game.rooms, state.game.floor, state.game.place)
    })

    ui.column(width: :fill, () => guide.rules_panel(state.game, state.is_saved))
  })

  memory_line(state.game)
  if state.game.ending is some(ending) { return ending_lines(state, ending) }
  question(state)
  ui.spacer()
  message_line(state)
  if key_hints(state.mode) is some(hints) { ui.label(hints, style: faint) }
}

fn message_line(state: App) {
  if not state.message.is_empty() {
    ui.label(state.message, style: notice)
  } else if guide.thirst_warning(state.game) is some(warning) {
    ui.label(warning, style: alarm)
  } else if state.is_just_back {
    ui.label("You're back in palace {state.palace}.", style: notice)
  } else if state.mode is :exploring {
    ui.label(guide.room_hint(state.game))
  }
}

fn status_line(game: Game) {
  water_style = if game.water <= low_water { alarm } else { Style { color: :cyan } }
  var runs: List<Run> = [
    Run { text: "Floor {Int(game.floor) + 1}/{Floor.all.size}  Steps {game.steps}  Water " },
    Run { text: "█".repeat(game.water), style: water_style },
    Run { text: "░".repeat(flask_size - game.water), style: faint },
    Run { text: " {game.water}".pad_end(3), style: water_style },
    Run { text: "  Hand " },
  ]
  runs.push(match game.hand {
    some(item) => Run { text: " {item.title} ", style: plan.item_style(item) }
    none => Run { text: "empty", style: faint }
  })

  ui.styled_text(runs, wraps: false)
}

fn ending_lines(state: App, ending: Ending) {
  ui.spacer()
  match ending {
    :delivered => {
      ui.label(
        "The Queen unwraps her parcel. It's a map of the palace, quite blank.",
        style: notice,
      )
      if state.game.has_ever_lost_parcel { ui.label("She asks why it smells of the Vault.") }
    }
    :parched =>
      ui.label("Your flask is dry. You sit down, and the palace forgets you.", style: alarm)
  }

  ui.label("That was palace {state.palace}, and you took {state.game.steps} steps.")
  if state.has_new_best() {
    ui.label("That's your best here.", style: notice)
  } else if state.earlier_best is some(best) {
    ui.label("Your best here is {best} steps.")
  }

  ui.spacer()
  ui.label("p play the next palace   r this one again   q quit", style: faint)
}

fn memory_line(game: Game) {
  var runs = List<Run>()
  for number in 1..=memory_size {
    runs.push(
      if game.place_of(number) is some(place) {
        kind = game.rooms[place].kind
        Run { text: " {number} {kind.title}".pad_end(10), style: plan.kind_style(kind) }
      } else {
        Run { text: " {number} ·".pad_end(10), style: faint }
      }
    )
    runs.push(Run { text: " " })
  }

  ui.styled_text(runs, wraps: false)
}

fn question(state: App) {
  match state.mode {
    :exploring => guide.door_lines(state.game)
    :forgetting(none) => ui.label("Which room will you forget?", style: bold)
    :forgetting(some(side)) => {
      // The choices can take up the row for the key hints, so those are on this one.
      ui.row(() => {
        ui.label("Your mind is full. Which room will you forget, to go {side.name}?", style: bold)
        ui.spacer()
        ui.label("1-7, or esc to stay", style: faint)
      })

      guide.choice_lines(state.game, side)
    }
    :confirming_quit => ui.label(quit_question(state), style: bold)
    :confirming_restart => ui.label("Give up this delivery and begin again?", style: bold)
    :reading_help | :finished => {}
    :gazing => ui.label("Which room will you step into?", style: bold)
    :warning(place, _) => {
      kind = state.game.rooms[place].kind
      ui.label("Your parcel is in that {kind.title}! Forget it anyway?", style: alarm)
      ui.label("The parcel would be lost until you build a new Vault.")
    }
  }
}

table key_hints(mode: Mode) -> Str? {
  :exploring                 => "arrows walk   f forget   space pick up, put down   enter use   ? help   q quit"
  :forgetting(some(_))       => none
  :forgetting(none)          => "1-7 forget that room   esc keep them all"
  :confirming_quit           => quit_hints
  :confirming_restart        => "y begin again   n play on"
  :reading_help or :finished => none
  :gazing                    => "1-7 step into that room   esc look away"
  :warning(_, _)             => "y forget it and lose the parcel   n pick another room   esc keep them all"
}
