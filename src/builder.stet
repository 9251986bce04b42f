// Builds the room behind a door.
import random { Rng }
import ./room { Door, Doors, Floor, Item, Kind, Place, Room, RoomNumber, Rooms, Side, opposite }
import ./rules { Chance, obeys_rules }

// Each door is the same from both sides, and none leads out of the palace.
// The sides are named one by one so that a saved game can be tested against this as it's read.
pub spec fn doors_match(rooms: Rooms, place: Place, doors: Doors) -> Bool {
  door_matches(rooms, place, :north, doors.north)
    and door_matches(rooms, place, :east, doors.east)
    and door_matches(rooms, place, :south, doors.south)
    and door_matches(rooms, place, :west, doors.west)
}

spec fn door_matches(rooms: Rooms, place: Place, side: Side, door: Door) -> Bool {
  match place.next(side) {
    none => door == :wall
    some(next) => match rooms.get(next) {
      some(neighbor) => door == neighbor.doors.on(opposite(side))
      none => true
    }
  }
}

pub spec fn has_locked_door(doors: Doors) -> Bool {
  doors.north == :locked or doors.east == :locked or doors.south == :locked or doors.west == :locked
}

// How often a room has a door in a wall that no neighbor has settled.
table door_percent(kind: Kind) -> Int {
  :hall   => 100
  :closet => 0
  else    => 65
}

// How many of the doors on the upper floors are locked.
const lock_percent = 12

// `missing` lists the items that are nowhere in the palace, and so may turn up here.
pub fn build(
  rooms: Rooms,
  floor: Floor,
  place: Place,
  number: RoomNumber,
  missing: [Item],
  edit rng: Rng,
) -> Room {
  claim doors_match(rooms, place, result.doors)
  claim obeys_rules(rooms, floor, place, result.kind)
  claim if result.item is some(item) { missing.has(item) }
  claim result.number == number and result.gate == gate_key(result.kind, floor)
  claim if floor == :ground and has_locked_door(result.doors) {
    any _, room in rooms { has_locked_door(room.doors) }
  }

  kind = roll_kind(rules.chances(rooms, floor, place), edit rng)
  doors = Doors {
    north: fit_door(rooms, place, :north, roll_door(kind, floor, edit rng)),
    east: fit_door(rooms, place, :east, roll_door(kind, floor, edit rng)),
    south: fit_door(rooms, place, :south, roll_door(kind, floor, edit rng)),
    west: fit_door(rooms, place, :west, roll_door(kind, floor, edit rng)),
  }

  item = missing.first_where(item => hiding_place(item) == kind and is_used_on(item, floor))
  Room { number, kind, doors, item, gate: gate_key(kind, floor) }
}

pub table hiding_place(item: Item) -> Kind {
  :parcel or :gold_key => :vault
  :iron_key            => :closet
}

// An item only turns up on the floors where it has a use.
table is_used_on(item: Item, floor: Floor) -> Bool {
  :parcel   | _               => true
  :iron_key | :middle or :top => true
  :gold_key | :top            => true
  _         | _               => false
}

table gate_key(kind: Kind, floor: Floor) -> Item? {
  :stairs | :middle => :iron_key
  :throne | _       => :gold_key
  _       | _       => none
}

// The room where a floor begins has a door on every side that can have one.
pub fn first_room(place: Place, kind: Kind) -> Room {
  doors = Doors {
    north: fit_door(Map(), place, :north, :open),
    east: fit_door(Map(), place, :east, :open),
    south: fit_door(Map(), place, :south, :open),
    west: fit_door(Map(), place, :west, :open),
  }

  Room { number: 1, kind, doors }
}

fn roll_kind(chances: [Chance], edit rng: Rng) -> Kind {
  proved require chances.size > 0 and every chance in chances { chance.weight > 0 }
  claim chances.any(chance => chance.kind == result)
  claim before Rng.below(_, rolls) { rolls == total_weight(chances) }

  kind_for_roll(chances, rng.below(chances.sum(chance => chance.weight)))
}

fn kind_for_roll(chances: [Chance], roll: Int) -> Kind {
  proved require 0 <= roll < total_weight(chances)
  claim never panics

  // **Fair odds.** Each chance wins a run of rolls that's as long as its weight.
  claim any at in 0..chances.size {
    result == chances[at].kind and 0 <= roll - total_weight(chances[..at]) < chances[at].weight
  }

  var left = roll
  for at, chance in chances {
    invariant 0 <= left and left == roll - total_weight(chances[..at])

    if left < chance.weight { return chance.kind }
    left -= chance.weight
  }

  panic("the roll is less than the total weight")
}

spec fn total_weight(chances: [Chance]) -> Int { chances.sum(chance => chance.weight) }

fn roll_door(kind: Kind, floor: Floor, edit rng: Rng) -> Door {
  if rng.below(100) >= door_percent(kind) { return :wall }
  if floor is not :ground and rng.below(100) < lock_percent { :locked } else { :open }
}

// Says whether a room with these doors could stand here, among these neighbors.
pub fn doors_fit(rooms: Rooms, place: Place, doors: Doors) -> Bool {
  claim result == doors_match(rooms, place, doors)

  Side.all.all(side => fit_door(rooms, place, side, doors.on(side)) == doors.on(side))
}

// Chance only gets its wish where there's a gap on the other side.
fn fit_door(rooms: Rooms, place: Place, side: Side, wish: Door) -> Door {
  next = place.next(side) else return :wall
  neighbor = rooms.get(next) else return wish
  neighbor.doors.on(opposite(side))
}
