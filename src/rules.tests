import ./room { Doors, Room }

const gap = Place { x: 2, y: 2 }

fn sealed(kind: Kind) -> Room {
  Room { number: 1, kind, doors: Doors { north: :wall, east: :wall, south: :wall, west: :wall } }
}

// Puts these rooms around the gap, clockwise from the north.
fn around(kinds: [Kind]) -> Rooms {
  var rooms = Rooms()
  for index, kind in kinds {
    rooms[gap.next(Side.all[index]) else panic("the gap is in the middle")] = sealed(kind)
  }

  rooms
}

fn possible(floor: Floor, kinds: [Kind]) -> List<Kind> {
  chances(around(kinds), floor, gap).map(chance => chance.kind)
}

test "each floor has its own way up" {
  expect possible(:ground, [:library, :kitchen]) == [:stairs]
  expect possible(:middle, [:armory, :hall, :chapel]) == [:stairs]
  expect possible(:top, [:kitchen, :gallery, :chapel]) == [:throne]
  expect not possible(:middle, [:library, :kitchen]).has(:stairs)
  expect not possible(:top, [:gallery, :chapel]).has(:throne)
}

test "the earliest recipe that fits wins" {
  expect possible(:ground, [:garden, :armory, :library, :kitchen]) == [:stairs]
  expect possible(:top, [:garden, :armory, :library, :kitchen]) == [:chapel]
}

test "a recipe never makes a twin" {
  expect possible(:top, [:garden, :library, :chapel, :armory]) == [:gallery]
}

test "neighbors rule out their twins and their enemies" {
  expect possible(:top, [:garden, :hall]) == [:hall, :closet, :library, :kitchen, :well, :mirror]
  expect possible(:top, [:library, :kitchen, :closet, :well]) == [:hall, :garden, :armory, :mirror]
}

test "a room that only touches a corner has no say" {
  var rooms = around([:library])
  rooms[Place { x: 3, y: 3 }] = sealed(:kitchen)
  expect forced_kind(rooms, :ground, gap) is none
}

test "a kind that she remembers anywhere is less likely" {
  rooms = Map.of_pairs([(Place { x: 0, y: 0 }, sealed(:garden))])
  odds = Map.of(chances(rooms, :ground, gap), chance => (chance.kind, chance.weight))
  expect odds[:library] == 4 * odds[:garden]
}

pub fn may_stand(rooms: Rooms, place: Place, kind: Kind) -> Bool {
  not is_banned(rooms, place, kind)
}
