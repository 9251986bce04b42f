import ./helpers/gap { around_gap, gap }
import ./room { Doors, Room }

fn sealed(kind: Kind) -> Room {
  Room { number: 1, kind, doors: Doors { north: :wall, east: :wall, south: :wall, west: :wall } }
}

// No door joins these rooms to the gap, since a shared wall is enough.
fn possible(floor: Floor, kinds: [Kind]) -> List<Kind> {
  chances(around_gap(kinds, :wall), floor, gap).map(chance => chance.kind)
}

test "each floor has its own way up" {
  expect possible(:ground, [:library, :kitchen]) == [:stairs]
  expect possible(:middle, [:armory, :hall, :chapel]) == [:stairs]
  expect possible(:top, [:kitchen, :gallery, :chapel]) == [:throne]
  expect not possible(:middle, [:library, :kitchen]).has(:stairs)
  expect not possible(:top, [:gallery, :chapel]).has(:throne)
}

test "the earliest recipe that fits wins" {
  expect possible(:ground, [:garden, :armory, :library, :kitchen]) == [:stairs]
  expect possible(:top, [:garden, :armory, :library, :kitchen]) == [:chapel]
}

test "a recipe never makes a twin" {
  expect possible(:top, [:garden, :library, :chapel, :armory]) == [:gallery]
}

test "neighbors rule out their twins and their enemies" {
  expect possible(:top, [:garden, :hall]) == [:hall, :closet, :library, :kitchen, :well, :mirror]
  expect possible(:top, [:library, :kitchen, :closet, :well]) == [:hall, :garden, :armory, :mirror]
}

test "a room that only touches a corner has no say" {
  var rooms = around_gap([:library], :wall)
  rooms[Place { x: 3, y: 3 }] = sealed(:kitchen)
  expect forced_kind(rooms, :ground, gap) is none
}

test "a kind that she remembers anywhere is less likely" {
  rooms = Map.of_pairs([(Place { x: 0, y: 0 }, sealed(:garden))])
  odds = Map.of(chances(rooms, :ground, gap), chance => (chance.kind, chance.weight))
  expect odds[:library] == 4 * odds[:garden]
}
