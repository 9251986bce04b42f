import random
import ./app { App, Input, playing }
import ./game { staged }
import ./room { Floor, Place, Side, opposite }

pub fn holding(palace: Int, game: Game, best: Size? = none) -> Save {
  Save { palace, delivery: Delivery { game, saved_at: Moment.epoch(), visit: 1 }, best }
}

test "a game that's read back is the same, and goes on as if it had never stopped" {
  floor = each(Floor.all)
  inputs = Side.all.map(side => Input.move(side))
    + List.filled_by(7, at => Input.number(at + 1))
    + [Input.use_room, :swap_item, :yes]
  var dice = random.new(1)
  for seed in 0..40 {
    var unbroken = playing(staged(floor, seed))
    save = holding(seed, unbroken.game, 158)
    read_back = decode(save.encode(), seed) else panic("it wasn't read")
    expect read_back.best == 158 and read_back.encode() == save.encode()

    var resumed = playing(read_back.delivery?.game else panic("it has no delivery"))
    for _ in 0..60 {
      expect resumed.game.is_same_as(unbroken.game)
      input = inputs[dice.below(inputs.size)]
      unbroken.handle(input)
      resumed.handle(input)
    }
  }
}

test "a file that's cut short or added to, or has any byte changed, isn't read" {
  file = holding(10, staged(:top, 1), 204).encode()
  expect decode(file + [0], 10) is none
  for at in 0..file.size {
    expect decode(file[..at], 10) is none
    for change in 1..=255 {
      var altered = copy file
      altered[at] ^= u8(change)
      expect decode(altered, 10) is none
    }
  }
}

expect decode(Save { palace: 3, best: 158 }.encode(), 4) is none

test "a game that breaks a rule isn't read, even with the right checksum" {
  var state = App.new(3)
  for side in [Side.north, :south] { state.handle(:move(side)) }
  contents = bytes.encode(holding(3, state.game))
  var places = Set<Place>()
  for at in 0..contents.size {
    for value in 0..40 {
      var forged = copy contents
      forged[at] = u8(value)
      forged.put_be32(crc.crc32(0, forged))
      game = decode(forged, 3)?.delivery?.game else continue
      expect game.rooms.has(game.place) and game.water <= 30 and game.steps > 0
      expect Set.of(game.rooms.values().map(room => room.number)).size == game.rooms.size
      expect game.rooms.all((place, room) => {
        Side.all.all(side => match place.next(side) {
          some(next) => not game.rooms.has(next)
            or game.rooms[next].doors.on(opposite(side)) == room.doors.on(side)
          none => room.doors.on(side) == :wall
        })
      })

      places.add(game.place)
    }
  }

  expect places == Set.of(state.game.rooms.keys())  // A forgery that keeps the rules is read.
}
