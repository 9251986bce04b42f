// A Session runs the view with no terminal.
import random

fn render(edit state: App, keys: Str, size: (Int, Int) = (80, 24)) -> Text {
  var session = ui.Session.new(size)
  session.send_keys(keys, uses_alt: false)
  session.render((edit provider) => with ui.View = edit provider { show(edit state) }).text()
}

// Presses random direction keys until the game asks which room to forget.
fn wander_until_full(edit state: App) -> Text {
  var dice = random.new(1)
  loop {
    screen = render(edit state, ["w", "a", "s", "d"][dice.below(4)])
    if state.mode is :forgetting(_) { return screen }
  }
}

test "arrows and letters both walk" {
  var state = App.new(1)
  expect render(edit state, "\x1b[A\x1b[BwS").contains("Steps 4")
  expect render(edit state, "s").contains("There's no door on that side.")
}

test "f and a number forget a room on purpose, and a number alone doesn't" {
  var state = App.new(1)
  expect render(edit state, "ws2f").contains("Which room will you forget?")
  expect render(edit state, "1").contains("can't forget the room that you're standing in")
  expect render(edit state, "3").contains("don't remember such a room")
  expect state.game.rooms.size == 2
  expect render(edit state, "2").contains("2 ·") and state.game.rooms.size == 1
}

test "an eighth room asks which to forget, and then she enters it" {
  var state = App.new(1)
  expect wander_until_full(edit state).contains("Your mind is full.")
  before = state.game
  number = if before.here().number == 3 { 4 } else { 3 }
  _ = render(edit state, "{number}")
  expect state.mode is :exploring and state.game.steps == before.steps + 1
  expect state.game.here().number == number and not before.rooms.has(state.game.place)
}

test "Esc keeps all seven" {
  var state = App.new(1)
  _ = wander_until_full(edit state)
  before = state.game
  _ = render(edit state, "\x1b34")
  expect state.game.rooms == before.rooms and state.game.place == before.place
}

test "a screen of any size can be drawn" (columns: u8, rows: u8) {
  var state = App.new(1)
  _ = render(edit state, "w", (Int(columns), Int(rows)))
}
