// Walking, doors and gates, Mirrors, and delivering the parcel.
import server/scenarios
import /src/app { App, playing }
import /src/game { flask_size, starting_in }
import /src/helpers/machine { on_new_machine, send, send_burst, start_in_palace }
import /src/helpers/session { press }
import /test/presses { fill_mind_in_39, first_floor, pace_until_parched }
import /test/wording { forget_question, mirror_question }

test "arrows and letters both walk" {
  var state = App.new(1)
  expect press(edit state, "\x1b[A\x1b[Bws").contains("Steps 4")
  expect press(edit state, "s").contains("There's no door on that side.")
}

test "Enter and Space say so when there's nothing for them to do" {
  var state = App.new(3)
  expect press(edit state, "\r").contains("There's nothing here to use.")
  screen = press(edit state, " w ")
  expect screen.contains("There's nothing here to pick up.") and screen.contains("Steps 1 ")
}

test "a locked door and a gate say what they need" {
  var state = App.new(9)
  at_door = press(edit state, first_floor + " wadsaf3dwwsaw")
  expect at_door.contains("That door is locked. The iron key would open it.")
  expect at_door.contains("Steps 27 ")
  at_gate = press(edit state, "awf3f6f5f2sddwa7dss a f5f1df3wf2a\r")
  expect at_gate.contains("A gate bars the way, and its key isn't in your hand.")
  expect at_gate.contains("Steps 41 ")
}

test "a Mirror leads to any remembered room in one step, and no other room does" {
  var state = playing(starting_in(:ground, :mirror))
  _ = press(edit state, "w")
  north = state.game.place
  expect press(edit state, "\r1").contains("Steps 1") and state.game.place == north
  expect press(edit state, "s\r").contains(mirror_question)
  expect press(edit state, "1").contains("You're in that room already.")
  expect press(edit state, "5").contains("You don't remember such a room.")
  expect press(edit state, "2").contains("Steps 3") and state.game.place == north
  expect state.game.water == flask_size - 6 and state.mode is :exploring
}

test "Enter delivers the parcel in the throne room, and wins" {
  var state = playing(starting_in(:top, :throne))
  expect press(edit state, " \r").contains("You need to have the parcel in your hand.")
  expect press(edit state, " ").contains("Press Enter to deliver the parcel.")
  expect press(edit state, "\r").contains("The Queen unwraps her parcel.")
}

test "a capital changes nothing, and says so wherever its small letter would try a door" {
  // The first three leave her exploring, picking a room, and asked about an eighth room.
  (palace, keys, tries_door) = each(
    (3, "", true),
    (3, "wf", true),
    (39, fill_mind_in_39 + "d", true),
    (3, " wf1", false),
    (3, "w" + pace_until_parched, false),
  )
  var state = App.new(palace)
  before = press(edit state, keys)
  after = press(edit state, each("W", "A", "S", "D"))
  expect after.contains("Capitals don't walk. Is Caps Lock on?") == tries_door
  expect after.text.lines()[..22] == before.text.lines()[..22]
}

test "a capital leaves her gazing into a Mirror" {
  var state = playing(starting_in(:ground, :mirror))
  screen = press(edit state, "\rW")
  expect screen.contains(mirror_question) and screen.contains("Capitals don't")
}

test "a capital closes the help or the question about quitting, as its small letter does" {
  var state = App.new(3)
  before = press(edit state, "w")
  expect press(edit state, each("?W", "qW")) == before
}

test "an arrow that arrives in pieces doesn't walk, and nor does a capital" with scenarios {
  on_new_machine(() => {
    program = start_in_palace(3)
    for piece in ["\x1b", "[A", "\x1b[", "D"] {
      expect send_burst(program, piece, pause: 120ms).contains("Steps 0")
    }

    screen = send(program, "W")
    expect screen.contains("Steps 0") and screen.contains("Capitals don't walk. Is Caps Lock on?")
    walked = send(program, "w")
    expect walked.contains("Steps 1") and walked.contains("░ 28") and walked.contains("↓ Well, as")
    expect send(program, "F").contains(forget_question)
  })
}
