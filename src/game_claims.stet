// The spec functions that the claims on a Game use. They say the rules again, apart from the code
// that they check.
part of game

spec fn suits_floor(room: Room, floor: Floor) -> Bool {
  // Every staircase leads somewhere, and the Queen is on the top floor.
  is_right_kind = room.kind != if floor == :top { :stairs } else { :throne }

  // **No lock without a key.** Each lock is on a floor where its key turns up.
  has_right_locks = floor != :ground or not has_locked_door(room.doors)
  has_right_gate = room.gate is none
    or (floor == :middle and room.kind == :stairs and room.gate == :iron_key)
    or (floor == :top and room.kind == :throne and room.gate == :gold_key)

  // **Never walled in.**
  is_right_kind and has_right_locks and has_right_gate and has_open_door(room)
}

spec fn has_open_door(room: Room) -> Bool {
  doors = room.doors
  doors.north == :open or doors.east == :open or doors.south == :open or doors.west == :open
}

// All that can happen to a room is that she trades what's in her hand for what's in it, or opens
// one of its locks with the right key.
spec fn is_her_doing(was: Room, now: Room, hand: Item?, is_here: Bool) -> Bool {
  now.number == was.number
    and now.kind == was.kind
    and (now.item == was.item or (is_here and now.item == hand))
    and (now.gate == was.gate or (is_here and was.gate == hand and now.gate is none))
    and every side: Side {
      now.doors.on(side) == was.doors.on(side)
        or (hand == :iron_key and was.doors.on(side) == :locked and now.doors.on(side) == :open)
    }
}

// What a new room of this kind has in it.
spec fn item_due(game: Game, kind: Kind) -> Item? {
  match kind {
    :vault if is_nowhere(game, :parcel) => :parcel
    :vault if game.floor == :top and is_nowhere(game, :gold_key) => :gold_key
    :closet if game.floor != :ground and is_nowhere(game, :iron_key) => :iron_key
    else => none
  }
}

spec fn is_nowhere(game: Game, item: Item) -> Bool {
  game.hand != item and every _, room in game.rooms { room.item != item }
}

// A step costs a sip, or two with the parcel, and one that she can't pay for ends the game. A Well
// or a new floor fills the flask, and nothing else costs water or counts as a step.
pub spec fn pays_for_steps(was: Game, now: Game) -> Bool {
  if now.floor == was.floor and now.place == was.place {
    return now.steps == was.steps
      and now.water == was.water
      and (now.ending == was.ending or now.ending == :delivered)
  }

  is_refilled = now.floor != was.floor or now.rooms.get(now.place)?.kind == :well
  left = if is_refilled { 30 } else if was.hand == :parcel { was.water - 2 } else { was.water - 1 }
  now.steps == was.steps + 1
    and now.water == max(left, 0)
    and if left < 0 { now.ending == :parched } else { now.ending == was.ending }
}

// A door has a name in each of the rooms that it joins.
pub spec fn is_same_door(place: Place, side: Side, other_place: Place, other_side: Side) -> Bool {
  (other_place == place and other_side == side)
    or (place.next(side) == some(other_place) and other_side == opposite(side))
}

spec fn is_taken(rooms: Rooms, number: Int) -> Bool {
  any _, room in rooms { room.number == number }
}
