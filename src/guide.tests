import ./game { remembering }
import ./helpers/gap { around_gap, gap }
import ./room { Doors, Room, Rooms }

test "the odds fit beside a locked door, whichever kinds she remembers" {
  kinds = Kind.all.filter(kind => rules.comes_by_chance(kind))
  doors = Doors { north: :open, east: :open, south: :open, west: :open }
  for chosen in 0..(1 << kinds.size) {
    // These are far from the gap, so that none is banned and the line is at its longest.
    var rooms = Rooms()
    for at, kind in kinds {
      if ((chosen >> at) & 1) == 1 {
        rooms[Place { x: at % 5, y: at / 5 }] = Room { number: 1, kind, doors }
      }
    }

    odds = odds_text(rules.chances(rooms, :top, Place { x: 4, y: 4 }))
    expect " ↑ Locked {odds}".char_count() <= 80
  }
}

// What the gap would be after she forgot each of the rooms around it.
fn outcomes(kinds: [Kind; 4]) -> List<Text> {
  game = remembering(around_gap(kinds, :open))
  game.rooms.keys().map(place => outlook_run(game.outlook(gap, place)).text)
}

test "a room isn't needed if she remembers a spare beside the same gap" {
  expect outcomes([:library, :kitchen, :library, :hall]).map(text => text == "Stairs, forced")
    == [true, false, true, true]
  expect outcomes([:library, :kitchen, :library, :kitchen]).all(text => text == "Stairs, forced")
}
