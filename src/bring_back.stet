// Taking back a forgetting with u, and then the spec functions that its claims use.
part of game

// Takes back her last forgetting, and returns the room's kind.
pub fn Game.bring_back(edit self) -> Kind {
  claim brings_back(old self, self) and succeeds == can_bring_back(old self)
  claim if fails { identical(self, old self) }

  Forgotten { place, room, had_lost_parcel } = @forgotten else fail Refusal.none_forgotten
  if @obstacle_to(place, room) is some(refusal) { fail refusal }
  number = if @place_of(room.number) is none { room.number } else { free_number(@rooms) }
  @rooms[place] = Room { ..room, number }
  if room.item == :parcel { @has_ever_lost_parcel = had_lost_parcel }
  @forgotten = none
  room.kind
}

pub fn Game.can_bring_back_parcel(self) -> Bool {
  claim result == (can_bring_back(self) and @forgotten?.room.item == :parcel)

  last = @forgotten else return false
  last.room.item == :parcel and @obstacle_to(last.place, last.room) is none
}

// A room only comes back as it was, and no other is changed to suit it.
fn Game.obstacle_to(self, place: Place, room: Room) -> Refusal? {
  claim (result is none) == still_fits(self, place, room)

  if @rooms.has(place) { return :place_taken }
  if room.item is some(item) and @is_within_reach(item) { return :item_elsewhere }
  if rules.is_banned(@rooms, place, room.kind) { return :kinds_clash }
  if not builder.doors_fit(@rooms, place, room.doors) { return :doors_differ }
  if @rooms.size == memory_size { return :would_be_eighth }
  none
}

// **It comes back as it was,** with its old number or else the lowest free one, and only once.
// If it can't, nothing changes.
pub spec fn brings_back(was: Game, now: Game) -> Bool {
  if not can_bring_back(was) { return identical(now, was) }
  was.forgotten is some(last)
    and now.rooms.get(last.place) is some(room)
    and room == Room { ..last.room, number: room.number }
    and (room.number == last.room.number
      or (is_taken(was.rooms, last.room.number)
        and every lower in 1..room.number { is_taken(was.rooms, lower) }))
    and now.has_ever_lost_parcel
      == if room.item == :parcel { last.had_lost_parcel } else { was.has_ever_lost_parcel }
    and identical(now, Game {
      ..was,
      rooms: now.rooms,
      has_ever_lost_parcel: now.has_ever_lost_parcel,
      forgotten: none,
    })
    and every place: Place {
      place == last.place or now.rooms.get(place) == was.rooms.get(place)
    }
}

pub spec fn can_bring_back(game: Game) -> Bool {
  game.forgotten is some(last) and still_fits(game, last.place, last.room)
}

spec fn still_fits(game: Game, place: Place, room: Room) -> Bool {
  game.rooms.size < 7
    and not game.rooms.has(place)
    and doors_match(game.rooms, place, room.doors)
    and suits_neighbors(game.rooms, place, room.kind)
    and if room.item is some(item) { is_nowhere(game, item) }
}

// She has forgotten that room on purpose, and done nothing else.
pub spec fn has_just_forgotten(was: Game, place: Place, now: Game) -> Bool {
  room = was.rooms.get(place) else return false
  forgotten = Forgotten { place, room, had_lost_parcel: was.has_ever_lost_parcel }
  has_ever_lost_parcel = was.has_ever_lost_parcel or room.item == :parcel
  identical(now, Game { ..was, rooms: now.rooms, forgotten, has_ever_lost_parcel })
    and now.rooms.size == was.rooms.size - 1
    and not now.rooms.has(place)
    and every other: Place {
      other == place or now.rooms.get(other) == was.rooms.get(other)
    }
}

// The same rooms and the same luck, whatever she could bring back.
pub spec fn is_as_before(was: Game, now: Game) -> Bool {
  now.rooms == was.rooms
    and identical(was, Game { ..now, rooms: was.rooms, forgotten: was.forgotten })
}
