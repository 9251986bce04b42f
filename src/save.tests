import codec
import random
import ./app { App, Input, playing }
import ./game { staged, with_forgotten }
import ./room { Doors, Floor, Place, Room, Side, opposite }

pub fn holding(palace: Int, game: Game, best: Size? = none) -> Save {
  Save { palace, delivery: Delivery { game, saved_at: Moment.epoch(), visit: 1 }, best }
}

test "a game that's read back is the same, and goes on as if it had never stopped" {
  floor = each(Floor.all)
  inputs = Side.all.map(side => Input.move(side))
    + List.filled_by(7, at => Input.number(at + 1))
    + [Input.use_room, :swap_item, :yes, :forget, :bring_back]
  var dice = random.new(1)
  for seed in 0..40 {
    var unbroken = playing(staged(floor, seed))
    save = holding(seed, unbroken.game, 158)
    read_back = decode(save.encode(), seed) else panic("it wasn't read")
    expect read_back.best == 158 and read_back.encode() == save.encode()

    var resumed = playing(read_back.delivery?.game else panic("it has no delivery"))
    for _ in 0..60 {
      expect resumed.game.is_same_as(unbroken.game)
      input = inputs[dice.below(inputs.size)]
      unbroken.handle(input)
      resumed.handle(input)
    }
  }
}

test "the room that she can bring back is saved" {
  var game = staged(each(Floor.all), 1)
  was = game
  game.forget(game.rooms.keys()[1], may_come_back: true)
  var resumed = decode(holding(1, game).encode(), 1)?.delivery?.game else panic("it wasn't read")
  _ = resumed.bring_back()
  expect resumed.is_same_as(was)
}

// Palace 3 after `wwf1`, as the program saved it before a room could be brought back.
const older_save =
  "833814974690c3e003834c0a31144e951fc231ecccac91fc781e4af54bb4a2640689a20dc5419d51"
    + "019dfab4d6d3bee89aeb2afa641fdc78e54ed9230d041f277c58216b70f9041fcf112280a8b77080"
    + "1faa8590db45a9f887e00002c0df5b181a64828badf8b2020285503b766b616ddeac72fdc0266b03"
    + "845d23eb496f7247a3c09717c09717c0338ac09717e0e0828badf8b2020385503b766b616ddeac72"
    + "fdc0ec5402845d23eb496f7247a3c09717c09717c09717c09717e0e0c0b1b8828badf8b2020201b1"
    + "105c"

test "an older save is read, and has nothing to bring back" {
  var wanted = Game.new(3)
  well = wanted.place
  for _ in 0..2 { wanted.walk(:north) }
  wanted.forget(well, may_come_back: false)

  file = codec.from_hex(older_save) else panic("it isn't hex")
  var game = decode(file, 3)?.delivery?.game else panic("it wasn't read")
  expect game.is_same_as(wanted)
  expect game.bring_back() fails :none_forgotten
}

test "a file that's cut short or added to, or has any byte changed, isn't read" {
  file = holding(10, staged(:top, 1), 204).encode()
  expect decode(file + [0], 10) is none
  for at in 0..file.size {
    expect decode(file[..at], 10) is none
    for change in 1..=255 {
      var altered = copy file
      altered[at] ^= u8(change)
      expect decode(altered, 10) is none
    }
  }
}

expect decode(Save { palace: 3, best: 158 }.encode(), 4) is none

test "a game that breaks a rule isn't read, even with the right checksum" {
  var state = App.new(3)
  for side in [Side.north, :south] { state.handle(:move(side)) }
  contents = bytes.encode(holding(3, state.game))
  var places = Set<Place>()
  for at in 0..contents.size {
    for value in 0..40 {
      var forged = copy contents
      forged[at] = u8(value)
      forged.put_be32(crc.crc32(0, forged))
      game = decode(forged, 3)?.delivery?.game else continue
      expect game.rooms.has(game.place) and game.water <= 30 and game.steps > 0
      expect Set.of(game.rooms.values().map(room => room.number)).size == game.rooms.size
      expect game.rooms.all((place, room) => {
        Side.all.all(side => match place.next(side) {
          some(next) => not game.rooms.has(next)
            or game.rooms[next].doors.on(opposite(side)) == room.doors.on(side)
          none => room.doors.on(side) == :wall
        })
      })

      places.add(game.place)
    }
  }

  expect places == Set.of(state.game.rooms.keys())  // A forgery that keeps the rules is read.
}

test "a game isn't read if the room to bring back is one that its floor can't have" {
  walls = Doors { north: :wall, east: :wall, south: :wall, west: :wall }
  hall = Room { number: 1, kind: :hall, doors: Doors { ..walls, north: :open } }
  for room in [
    hall,
    Room { ..hall, kind: :throne },
    Room { ..hall, gate: :iron_key },
    Room { ..hall, doors: walls },
    Room { ..hall, doors: Doors { ..hall.doors, east: :locked } },
  ] {
    file = holding(1, with_forgotten(staged(:ground, 1), room)).encode()
    expect (decode(file, 1) is not none) == (room == hall)
  }
}
