import random
import ./helpers/gap { around_gap, gap }

// Makes a room of the kind that a test asks for, with far more locked doors than play would give.
// Returns none if no game could have it there.
pub fn staged_room(rooms: Rooms, floor: Floor, place: Place, kind: Kind, edit dice: Rng) -> Room? {
  if rooms.has(place) or rules.is_banned(rooms, place, kind) { return none }
  if kind is :stairs | :throne and kind != rules.goal(floor).makes { return none }
  wishes: List<Door> = [:wall, :open, :open, if floor is :ground { :open } else { :locked }]
  var doors = Doors { north: :wall, east: :wall, south: :wall, west: :wall }
  for side in Side.all {
    doors.set(side, fit_door(rooms, place, side, wishes[dice.below(4)]))
  }

  if not Side.all.any(side => doors.on(side) is :open) { return none }

  unused = List.filled_by(7, at => at + 1).filter(n => rooms.all((_, room) => room.number != n))
  gate = if dice.below(3) == 0 { none } else { gate_key(kind, floor) }
  Room { number: try dice.choice(unused), kind, doors, gate }
}

pub fn gate_of(kind: Kind, floor: Floor) -> Item? { gate_key(kind, floor) }

fn build_in_gap(floor: Floor, neighbors: [Kind], missing: [Item]) -> Room {
  var rng = random.new(1)
  build(around_gap(neighbors, :open), floor, gap, 7, missing, edit rng)
}

test "the first stairs are open, and the other goals have gates" {
  expect build_in_gap(:ground, [:library, :kitchen], []).gate is none
  expect build_in_gap(:middle, [:chapel, :armory], []).gate == :iron_key
  expect build_in_gap(:top, [:chapel, :gallery, :kitchen], []).gate == :gold_key
}

test "a Vault has the lost parcel, or else on the top floor the gold key" {
  vault: List<Kind> = [:armory, :kitchen]
  expect build_in_gap(each(Floor.all), vault, Item.all).item == :parcel
  expect build_in_gap(:top, vault, [:iron_key, :gold_key]).item == :gold_key
  expect build_in_gap(:middle, vault, [:iron_key, :gold_key]).item is none
}

test "rooms come up as often as their odds say" {
  var counts = Map<Kind, Int>(), rng = random.new(1)
  for _ in 0..6600 {
    counts.increment(build(Map(), :ground, gap, 1, [], edit rng).kind)
  }

  // The weights add up to 66 here, so each unit should come up 100 times.
  for chance in rules.chances(Map(), :ground, gap) {
    expect (counts[chance.kind] - 100 * chance.weight).abs() < 100
  }
}

// Of 4,000 sides that face a gap, how many have a door, and how many a locked one.
fn doors_and_locks(floor: Floor, kind: Kind) -> (Int, Int) {
  var sides = List<Door>(), rng = random.new(1)
  while sides.size < 4000 {
    room = build(Map(), floor, gap, 1, [], edit rng)
    if room.kind == kind { sides.extend(Side.all.map(side => room.doors.on(side))) }
  }

  (sides.count(door => door is not :wall), sides.count(door => door is :locked))
}

test "a Hall has every door, a Closet is a dead end, and other rooms have about two in three" {
  floor = each(Floor.all)
  expect doors_and_locks(floor, :hall).0 == 4000
  expect doors_and_locks(floor, :closet).0 == 0

  // That's 65%, give or take three for chance.
  expect 2480 <= doors_and_locks(floor, each(Kind.garden, :kitchen, :well)).0 <= 2720
}

test "upstairs, about one door in eight is locked" {
  // That's 12%, give or take two for chance.
  expect 400 <= doors_and_locks(each(Floor.middle, :top), :hall).1 <= 560
}
