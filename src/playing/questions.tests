// The game's questions: which room to forget, the parcel's warning, quitting and giving up.
import random
import /src/app { App }
import /src/helpers/screen { Screen }
import /src/helpers/session { press }
import /test/presses { common_keys, pace_until_parched }
import /test/wording { forget_question, parcel_warning, restart_question, saved_question }

// Presses random direction keys until the game asks which room to forget.
fn wander_until_full(edit state: App) -> Screen {
  var dice = random.new(1)
  loop {
    screen = press(edit state, ["w", "a", "s", "d"][dice.below(4)])
    if state.mode is :forgetting(_) { return screen }
  }
}

test "f and a number forget a room on purpose, and a number alone doesn't" {
  var state = App.new(1)
  expect press(edit state, "ws2f").contains(forget_question)
  expect press(edit state, "1").contains("can't forget the room that you're standing in")
  expect press(edit state, "3").contains("don't remember such a room")
  expect state.game.rooms.size == 2
  expect press(edit state, "2").contains("2 ·") and state.game.rooms.size == 1
}

test "an eighth room asks which to forget, and then she enters it" {
  var state = App.new(1)
  expect wander_until_full(edit state).contains("Your mind is full.")
  before = state.game
  number = if before.here().number == 3 { 4 } else { 3 }
  _ = press(edit state, "{number}")
  expect state.mode is :exploring and state.game.steps == before.steps + 1
  expect state.game.here().number == number and not before.rooms.has(state.game.place)
}

test "Esc keeps all seven" {
  var state = App.new(1)
  _ = wander_until_full(edit state)
  before = state.game
  _ = press(edit state, "\x1b34")
  expect state.game.rooms == before.rooms and state.game.place == before.place
}

test "forgetting the parcel's room needs a yes, which no other key gives" {
  var state = App.new(3)
  expect press(edit state, " wf1").contains(parcel_warning)
  expect press(edit state, "11 \rwsf").contains(parcel_warning)
  expect press(edit state, "n").contains(forget_question)
  expect press(edit state, "y1\x1by").contains("[P]") and state.game.rooms.size == 2
  expect not press(edit state, "f1y").contains("[P]") and state.game.rooms.size == 1
}

test "she's warned as well when an eighth room would push the parcel out" {
  var state = App.new(1)
  _ = press(edit state, " ")
  _ = wander_until_full(edit state)
  steps = state.game.steps
  expect press(edit state, "1").contains(parcel_warning)
  expect state.game.steps == steps and state.game.is_within_reach(:parcel)
  _ = press(edit state, "y")
  expect state.game.steps == steps + 1 and state.game.has_ever_lost_parcel
}

test "q asks first during a delivery, and quits at once before her first step" {
  var state = App.new(3)
  expect press(edit state, "wq").contains(saved_question(3))
  expect press(edit state, "n").contains("Steps 1") and state.mode is :exploring
  _ = press(edit state, "qy")
  expect state.mode is :finished

  state = App.new(3)
  _ = press(edit state, "q")
  expect state.mode is :finished
}

test "r asks before giving up, in place of any other question, and y begins the palace again" {
  // These leave her exploring, picking a room, warned, asked to quit, and asked this already.
  earlier = each("w", "wf", " wf1", "wq", "wr")
  var state = App.new(3)
  beginning = press(edit state, "")
  exploring = press(edit state, earlier + "\x1b")
  state = App.new(3)
  asked = press(edit state, earlier + each("r", "R"))
  expect asked.contains(restart_question) and asked.contains("y begin again   n play on")

  var declined = copy state
  expect press(edit declined, "n") == exploring
  expect press(edit state, "y") == beginning and state.palace == 3
}

test "r doesn't ask before her first step, and only closes the help" {
  var state = App.new(3)
  before = press(edit state, " ")
  expect press(edit state, "ry") == before
  walked = press(edit state, "w")
  expect press(edit state, "?ry") == walked
}

test "at r's question, any key but y acts as it does at q's" {
  for key in common_keys.filter(key => key is not "y" | "Y") {
    var giving_up = App.new(3), quitting = App.new(3)
    (after_r, after_q) = (press(edit giving_up, "wr{key}"), press(edit quitting, "wq{key}"))
    if quitting.mode is :confirming_quit and key is not "q" | "Q" {
      expect giving_up.mode is :confirming_restart
    } else {
      expect after_r == after_q
    }
  }
}

test "? shows the help when she's asked whether to quit" {
  var state = App.new(3)
  expect press(edit state, "wq?").contains("? this page, at any time")
}

test "? shows the help after a game has ended, and closing it doesn't begin another" {
  var state = App.new(3)
  expect press(edit state, "w" + pace_until_parched).contains("Your flask is dry.")
  expect press(edit state, "?").contains("? this page, at any time")
  expect press(edit state, each("\r", "\x1b", "p", "r")).contains("Your flask is dry.")
}
