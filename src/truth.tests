// The screen tells the truth: it shows the game as it is, and what it promises comes about.
import ./app { playing }
import ./game { Game, staged }
import ./room { Door, Floor, Item, Side }
import ./screen { Screen, press }

const games_per_floor = 150

fn expect_to_show(shown: Screen, game: Game) {
  expect shown.rooms() == game.rooms
  expect shown.couriers() == [game.place]

  status = "Floor {Int(game.floor) + 1}/3 Steps {game.steps} Water"
    + " {"█".repeat(game.water)}{"░".repeat(30 - game.water)} {game.water}"
    + " Hand {game.hand?.title else "empty"}"
  expect shown.line(0).words().list().join(" ") == status

  for number in 1..=7 {
    title = game.rooms.values().first_where(room => room.number == number)?.kind.title else "·"
    expect shown.text_at(11 * (number - 1), 17, 11).trim() == "{number} {title}"
  }
}

test "the plan, the list of rooms and the status line show just what she has" {
  floor = each(Floor.all)
  var doors = Set<(Side, Door)>(), gates = Set<Item>(), items = Set<Item>()
  for seed in 0..games_per_floor {
    var state = playing(staged(floor, seed))
    expect_to_show(press(edit state, ""), state.game)

    // She picks a room by the plan, so it has to be right during a question too.
    expect_to_show(press(edit state, "f"), state.game)

    for _, room in state.game.rooms {
      for side in Side.all { doors.add((side, room.doors.on(side))) }
      if room.gate is some(key) { gates.add(key) }
      if room.item is some(item) { items.add(item) }
    }
  }

  // The games had everything that this floor can have.
  expect items.size == 3
  expect (doors.size, gates.size) == if floor is :ground { (8, 0) } else { (12, 1) }
}
