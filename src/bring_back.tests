// Taking back a forgetting with u, from the keys to the screen.
import ./app { App }
import ./keeper { win }
import ./room { Place }
import ./screen { Screen, press }
import ./view { frame_after }

const nothing = "There's nothing to bring back."
const refused = "That room won't come back to you."
const well_again = "You remember the Well again."

const entrance = Place { x: 2, y: 4 }

fn Screen.message(self) -> Text { @line(22) }

// The rooms on the plan, in the order of their numbers.
fn Screen.names(self) -> List<Text> {
  @rooms().values().sorted_by(room => room.number).map(room => "{room.kind.title} {room.number}")
}

fn Screen.has_status(self, steps: Int, sips: Int) -> Bool {
  @line(0).contains("Steps {steps} ") and @line(0).contains(" {sips} ")
}

test "u brings back the room that she forgot, once" {
  var state = App.new(3)
  expect press(edit state, "u").message() == nothing
  shown = press(edit state, "wwf1u")
  expect shown.message() == well_again and shown.has_status(2, 26)
  expect shown.names() == ["Well 1", "Armory 2", "Library 3"]
  expect press(edit state, "u").message() == nothing
}

test "the parcel comes back with its room" {
  var state = App.new(3)
  shown = press(edit state, " wf1yu")
  expect shown.names()[0] == "Well 1" and shown.has_status(1, 29)
  expect shown.rooms()[entrance].item == :parcel and not state.game.has_ever_lost_parcel
  fetched = press(edit state, "s ")
  expect fetched.line(0).ends_with("Hand  parcel") and fetched.has_status(2, 30)
}

test "after she has walked on, a room whose number is taken gets the lowest free one" {
  var state = App.new(3)
  walked = press(edit state, "wwf1w")
  expect walked.names()[0] == "Mirror 1"
  shown = press(edit state, "u")
  expect shown.names() == ["Mirror 1", "Armory 2", "Library 3", "Well 4"]
  expect shown.rooms()[entrance].kind == :well and shown.has_status(3, 24)
  expect shown.couriers() == walked.couriers() and state.game.here().kind == :mirror
}

test "only the last room comes back, and keeps its number though a lower one is free" {
  var state = App.new(3)
  expect press(edit state, "wwf1f2u").names() == ["Armory 2", "Library 3"]
  expect press(edit state, "u").message() == nothing
}

test "a room doesn't come back if another stands in its place" {
  var state = App.new(3)
  _ = press(edit state, "wsf2ws")
  was = state.game
  for _ in 0..2 {
    shown = press(edit state, "u")
    expect shown.message() == refused and shown.has_status(4, 30)
    expect shown.names() == ["Well 1", "Library 2"] and state.game.is_same_as(was)
  }
}

test "u brings nothing back at a question, and still can afterward" {
  var state = App.new(3)
  asked = press(edit state, "wwf1fu")
  expect asked.prompt() == ["Which room will you forget?"] and not asked.rooms().has(entrance)
  _ = press(edit state, "\x1b")
  expect not press(edit state, "qu").rooms().has(entrance) and state.mode is :exploring
  expect press(edit state, "u").message() == well_again
}

test "at any question, in the help, after an ending and in a small terminal, u is like Space" {
  // In each, she has forgotten a room with f. These leave her picking a room, with a full mind,
  // warned, gazing, in the help, asked by q or r, parched, and in a small terminal.
  (palace, keys, size) = each(
    (3, "wwf1f", (80, 24)),
    (39, "swdwaswaswdsaaaaasdsadf3dw", (80, 24)),
    (3, "w wf1f2", (80, 24)),
    (3, "wwf1w\r", (80, 24)),
    (3, "wwf1?", (80, 24)),
    (3, "wwf1q", (80, 24)),
    (3, "wwf1r", (80, 24)),
    (3, "wwf1" + "sw".repeat(7), (80, 24)),
    (3, "wwf1", (60, 20)),
    (3, "wwf1q", (60, 20)),
  )
  var by_u = App.new(palace)
  _ = press(edit by_u, keys)
  was = by_u.game
  expect was.forgotten is not none
  expect by_u.mode is not :exploring or was.ending is not none or size == (60, 20)

  var by_space = copy by_u
  expect frame_after(edit by_u, "u", size).text() == frame_after(edit by_space, " ", size).text()
  expect by_u.mode == by_space.mode and by_u.game.is_same_as(was)
}

test "beginning again drops the room" {
  var state = App.new(3)
  parched = "sw".repeat(7)
  shown = press(edit state, "wwf1" + each("ry", parched + "r", parched + "p") + "u")
  expect shown.message() == nothing and shown.has_status(0, 30)
}

test "a win is the same if each forgetting is taken back and done again, and climbing drops one" {
  var keys = Text(win)
  for number in 1..=7 { keys = keys.replace("f{number}", "f{number}uf{number}") }
  first_climb = keys.find_or_end('\r') + 1

  var state = App.new(9)
  expect press(edit state, keys[..first_climb]).line(0).starts_with("Floor 2/3")
  expect press(edit state, "u").message() == nothing
  expect press(edit state, keys[first_climb..]).has_status(158, 22)
  expect state.game.ending == :delivered
}
