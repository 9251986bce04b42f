// These tests type ahead of the screen, in the real main on a simulated machine.
import random
import server/scenarios { set_disk_fault, wait }
import /test/presses { first_floor }
import /test/wording { offers_u, parcel_warning, restart_question, unsaved_question, well_again }
import ./app { App, Input }
import ./helpers/machine {
  deny_folder, listed, on_new_machine, resize, screen_of, send, send_burst, start_in_palace,
}
import ./helpers/session { press }

test "a y in one burst with r doesn't give up, and one after the question does" with scenarios {
  // The s walks, and the last burst takes the program several reads.
  (keys, steps) = each(("ry", 17), ("sorry", 18), ("r{"x".repeat(9000)}y", 17))
  on_new_machine(() => {
    program = start_in_palace(9)
    _ = send(program, first_floor)
    expect send_burst(program, keys).contains(restart_question)
    expect listed() == ["9: floor 2, step {steps}"]
    expect send_burst(program, "y").contains("Steps 0") and listed() == []
  })
}

test "a burst that closes r's question raises it anew, but a second r doesn't" with scenarios {
  on_new_machine(() => {
    program = start_in_palace(3)
    _ = send(program, "wr")
    expect send_burst(program, "nry").contains(restart_question)
      and listed() == ["3: floor 1, step 1"]
    expect send_burst(program, "ry").contains("Steps 0") and listed() == []
  })
}

test "a y in one burst with the parcel's room doesn't forget it" with scenarios {
  on_new_machine(() => {
    program = start_in_palace(3)
    _ = send(program, " w")
    warned = send_burst(program, "f1y")
    expect warned.contains(parcel_warning) and warned.contains("1 Well")
    expect send_burst(program, "y").contains(offers_u)
    expect send_burst(program, "u").contains(well_again)
  })
}

test "a y in one burst with q only quits if the game is saved, at any size" with scenarios {
  (is_saved, columns) = (each(true, false), each(80, 60))
  on_new_machine(() => {
    program = start_in_palace(9)
    deny_folder(not is_saved)
    _ = send(program, first_floor)
    _ = resize(program, columns, 24)
    asked = send_burst(program, "qy")
    if is_saved {
      expect listed() == ["9: floor 2, step 17"]
    } else {
      expect asked.contains(unsaved_question) and program.exit_code() is none
      _ = send_burst(program, "y")
    }

    expect program.exit_code() == 0
  })
}

test "a y that comes while a slow save holds up the question does nothing, and later keys work"
    with scenarios {
  (later, outcome) = each(("", restart_question), ("ns", "Steps 2"))
  on_new_machine(() => {
    program = start_in_palace(3)
    set_disk_fault(:slow(1s))
    expect send_burst(program, "wr").contains("Steps 0")
    _ = send_burst(program, "y" + later)
    wait(1m)
    expect screen_of(program).contains(outcome) and listed().size == 1
  })
}

test "a y that comes as the terminal grows doesn't answer a question that was hidden"
    with scenarios {
  on_new_machine(() => {
    program = start_in_palace(3)
    deny_folder(true)
    _ = send(program, "w")
    _ = resize(program, 5, 1)
    _ = send(program, "q")
    program.resize(80, 24)
    expect send_burst(program, "y").contains(unsaved_question) and program.exit_code() is none
  })
}

table Stroke  | keys: Str | inputs: List<Input> {
  name_parcel | "f1"      | [:forget, :number(1)]
  bring_back  | "u"       | [:bring_back]
  give_up     | "r"       | [:restart]
  quit        | "q"       | [:quit]
  yes         | "y"       | [:yes]
  capital_yes | "Y"       | [:yes]
  no          | "n"       | [:no]
  help        | "?"       | [:help]
  walk        | "w"       | [:move(:north)]
  stray       | "x"       | []
}

fn is_costly_to_answer(state: App) -> Bool {
  state.mode is :warning(_, _) | :confirming_restart
    or (state.mode is :confirming_quit and not state.is_saved)
}

// Makes a burst's moves as the rules say: a costly yes only counts at the question that she saw.
fn play_burst(edit state: App, strokes: [Stroke], is_folder_away: Bool) {
  var is_as_seen = true
  for input in strokes.flat_map(stroke => stroke.inputs) {
    if state.mode is :finished { return }
    if input is :yes and is_costly_to_answer(state) and not is_as_seen { continue }
    mode = state.mode
    state.handle(input)
    state.is_saved = not is_folder_away
    if state.mode != mode { is_as_seen = false }
  }
}

test "however her keys are bunched, each works, except a costly yes to a question she hasn't seen"
    with scenarios {
  (is_folder_away, seed) = (each(false, true), each(0..30))
  on_new_machine(() => {
    program = start_in_palace(3)
    deny_folder(is_folder_away)
    var model = App.new(3), dice = random.new(seed)
    _ = send(program, " w")
    _ = press(edit model, " w")
    for _ in 0..8 {
      strokes = List.filled_by(1 + dice.below(5), _ => Stroke.all[dice.below(Stroke.all.size)])
      play_burst(edit model, strokes, is_folder_away)
      shown = send_burst(program, strokes.map(stroke => Text(stroke.keys)).join(""))
      expect (program.exit_code() is not none) == (model.mode is :finished)
      if model.mode is :finished { break }
      expect shown == press(edit model, "").text
    }
  })
}
