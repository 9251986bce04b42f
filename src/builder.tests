import random

// Builds the room in the gap between these kinds, which stand clockwise from its north.
fn built_between(floor: Floor, kinds: [Kind], missing: [Item]) -> Room {
  var rooms = Rooms(), rng = random.new(1)
  gap = Place { x: 2, y: 2 }
  for index, kind in kinds {
    place = gap.next(Side.all[index]) else panic("the gap is in the middle")
    rooms[place] = first_room(place, kind)
  }

  build(rooms, floor, gap, 7, missing, edit rng)
}

test "the first stairs are open, and the other goals have gates" {
  expect built_between(:ground, [:library, :kitchen], []).gate is none
  expect built_between(:middle, [:chapel, :armory], []).gate == :iron_key
  expect built_between(:top, [:chapel, :gallery, :kitchen], []).gate == :gold_key
}

test "a Vault has the lost parcel, or else on the top floor the gold key" {
  vault: List<Kind> = [:armory, :kitchen]
  expect built_between(each(Floor.all), vault, Item.all).item == :parcel
  expect built_between(:top, vault, [:iron_key, :gold_key]).item == :gold_key
  expect built_between(:middle, vault, [:iron_key, :gold_key]).item is none
}

test "rooms come up as often as their odds say" {
  var counts = Map<Kind, Int>(), rng = random.new(1)
  gap = Place { x: 2, y: 2 }
  for _ in 0..6600 {
    counts.increment(build(Map(), :ground, gap, 1, [], edit rng).kind)
  }

  // The weights add up to 66 here, so each unit should come up 100 times.
  for chance in rules.chances(Map(), :ground, gap) {
    expect (counts[chance.kind] - 100 * chance.weight).abs() < 100
  }
}
