// Running out of water, and the warning before it. truth.tests tries both in many staged games.
import /src/app { App }
import /src/helpers/session { press }
import /test/presses { first_floor }

test "thirst ends the game, and then only a new one can begin" {
  var state = App.new(3)
  expect press(edit state, " rwp").contains("█░ 29") and state.palace == 3
  expect press(edit state, "ws".repeat(20)).contains("Your flask is dry.")
  expect state.game.steps == 31

  var again = copy state
  expect press(edit again, "r").contains("Steps 0") and again.palace == 3
  expect press(edit state, "p").contains("Steps 0") and state.palace == 4
}

test "she's told when her next step could be her last" {
  var state = App.new(3)
  expect not press(edit state, "w" + "ws".repeat(6) + "w").contains("too thirsty")
  expect press(edit state, "s").contains("Your next step has to reach a Well.")
  expect press(edit state, "s").contains("You fill your flask.")
}

test "with a dry flask and the parcel lying at the stairs, she isn't sent to a Well" {
  var state = App.new(9)
  screen = press(edit state, first_floor.trim_suffix("\r") + " " + "sw".repeat(13))
  expect state.game.water == 0 and state.game.here().kind == :stairs
  expect press(edit state, " \r").contains("Floor 2/3")
  expect not screen.contains("has to reach a Well")
}

test "with one sip and the parcel in her hand, she isn't told that only a Well will do" {
  var state = App.new(3)
  screen = press(edit state, "w sw " + "ws".repeat(7))
  expect state.game.water == 1 and state.game.hand == :parcel
  _ = press(edit state, " w")
  expect state.game.here().kind == :library and state.game.ending is none
  expect not screen.contains("has to reach a Well")
}
