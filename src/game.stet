// The state of one game, and what the courier can do. This module knows nothing about the screen.
// Her actions follow the type, apart from u's, which is in bring_back.stet.
part bring_back, game_claims

import bytes { Bytes }
import random { Rng }
import ./builder { doors_match, has_locked_door }
import ./room {
  Floor, Item, Kind, Place, Room, RoomNumber, Rooms, Side, floor_above, memory_size, opposite,
}
import ./rules { Outlook, obeys_rules, suits_neighbors }

const entrance = Place { x: 2, y: 4 }

// The flask holds this many sips of water.
pub const flask_size = 30
type Sips = Int where 0 <= it <= flask_size

pub type Ending = parched | delivered

// A room that she forgot on purpose, as it was then.
pub data Forgotten {
  place: Place,
  room: Room,
  // What `has_ever_lost_parcel` was just before.
  had_lost_parcel: Bool,
}

pub type Game {
  pub readonly rooms: Rooms,
  pub readonly floor: Floor = :ground,
  pub readonly place: Place,
  pub readonly hand: Item? = some(:parcel),
  pub readonly has_ever_lost_parcel: Bool = false,
  pub readonly steps: Size = 0,
  pub readonly water: Sips = flask_size,
  pub readonly ending: Ending? = none,
  rng: Rng,
  // The one room that she can try to bring back.
  pub readonly forgotten: Forgotten? = none,
}
  // **Seven rooms.** She remembers at most seven, and one is the room that she's in.
  claim @rooms.size <= 7 and @rooms.has(@place)

  // **A number names one room,** so she can't forget another than the one that she meant.
  // allow(slow-guard): there are seven rooms at most
  claim every place, room in @rooms {
    every other_place, other in @rooms { room.number != other.number or place == other_place }
  }

  // **Doors match.**
  claim every place, room in @rooms { doors_match(@rooms, place, room.doors) }

  // **No bad neighbors.**
  claim every place, room in @rooms { suits_neighbors(@rooms, place, room.kind) }

  // **No duplicates.** What's in her hand isn't also in a room, and nothing is in two rooms.
  claim every _, room in @rooms { room.item is none or room.item != @hand }
  // allow(slow-guard): there are seven rooms at most
  claim every place, room in @rooms {
    every other_place, other in @rooms {
      room.item is none or room.item != other.item or place == other_place
    }
  }

  // Each room is one that this floor can have, and so is the one that may come back.
  claim every _, room in @rooms { suits_floor(room, @floor) }
  claim if @forgotten is some(last) { suits_floor(last.room, @floor) }

  // **Remembered rooms stay fixed,** whatever she does on a floor.
  claim every method {
    every place, was in (old self).rooms {
      if @floor == (old self).floor and @rooms.get(place) is some(now) {
        is_her_doing(was, now, (old self).hand, is_here: place == (old self).place)
      }
    }
  }

  // **A new room obeys the rules,** whichever method builds it. One that comes back isn't new.
  claim every method except [bring_back] {
    every place, room in @rooms {
      if @floor == (old self).floor and not (old self).rooms.has(place) {
        obeys_rules((old self).rooms, @floor, place, room.kind)
      }
    }
  }

  // **Nothing is lost for good.** On every floor, what she needs is in the next room of its kind.
  claim every method except [bring_back] {
    every place, room in @rooms {
      if @floor == (old self).floor and not (old self).rooms.has(place) {
        room.item == item_due(old self, room.kind)
      }
    }
  }

  // **A floor begins in a bare Hall.** The claims above only speak of what she does on one floor.
  claim every method {
    if @floor != (old self).floor {
      @rooms.size == 1 and @here().kind == :hall and @here().item is none
    }
  }

  // **Every step is paid for,** whether it's through a door or a Mirror.
  claim every method { pays_for_steps(old self, self) }

// A game is only read back if it meets the claims above, so they hold of a resumed one too.
pub Game is Bytes

// A palace's number is the seed of its luck, so the same moves there always give the same rooms.
pub fn Game.new(palace: Int) -> Game {
  claim result.floor == :ground and result.rooms.size == 1 and result.here().kind == :well
  claim result.hand == :parcel and result.water == 30 and result.forgotten is none

  Game { rooms: only_room(entrance, :well), place: entrance, rng: random.new(palace) }
}

// Goes through a door, and builds the room behind it unless she remembers one.
pub fn Game.walk(edit self, side: Side) {
  // She can use any open door, unless it leads to an eighth room.
  claim succeeds
    == ((old self).here().doors.on(side) == :open
      and (old @place).next(side) is some(next)
      and ((old @rooms).has(next) or old @rooms.size < 7))

  claim if succeeds { (old @place).next(side) == some(@place) }
  claim if fails { identical(self, old self) }

  // Walking neither changes a room nor forgets one, and only builds the one that she enters.
  claim every place, room in old @rooms { @rooms.get(place) == some(room) }
  claim every place, _ in @rooms { (old @rooms).has(place) or place == @place }
  claim @hand == old @hand and @floor == old @floor

  // **A new room obeys the rules.**
  claim if not (old @rooms).has(@place) { obeys_rules(old @rooms, @floor, @place, @here().kind) }

  // The way on is never built without its gate.
  claim if not (old @rooms).has(@place)
      and @floor != :ground
      and @here().kind is :stairs | :throne {
    @here().gate is not none
  }

  match @here().doors.on(side) {
    :wall => fail Refusal.wall
    :locked => fail Refusal.locked
    :open => {}
  }

  next = @place.next(side) else panic("a door leads out of the palace")
  if not @rooms.has(next) {
    if @rooms.size == memory_size { fail Refusal.eighth_room }
    missing = @missing_items()
    @rooms[next] = builder.build(@rooms, @floor, next, free_number(@rooms), missing, edit @rng)
  }

  @step_to(next)
}

// Opens a locked door from both sides. It stays open while she remembers either.
pub fn Game.unlock(edit self, side: Side) {
  require @here().doors.on(side) == :locked
  claim succeeds == (old @hand == :iron_key)
  claim if succeeds { @here().doors.on(side) == :open } else { identical(self, old self) }
  claim identical(self, Game { ..old self, rooms: @rooms }) and @rooms.size == old @rooms.size
  claim every place: Place { @rooms.has(place) == (old @rooms).has(place) }

  // That door is all that changes.
  claim every place, was in old @rooms {
    @rooms.get(place) is some(now)
      and now == Room { ..was, doors: now.doors }
      and every wall: Side {
        now.doors.on(wall) == was.doors.on(wall) or is_same_door(@place, side, place, wall)
      }
  }

  if @hand != :iron_key { fail Refusal.locked }
  next = @place.next(side) else panic("a door leads out of the palace")
  @rooms[@place].doors.set(side, :open)
  if edit @rooms.get(next) is some(neighbor) { neighbor.doors.set(opposite(side), :open) }
}

// A Mirror is a shortcut. It leads to any room that she remembers, in one step.
pub fn Game.pass_through_mirror(edit self, place: Place) {
  claim identical(@rooms, old @rooms)
  claim succeeds
    == ((old self).here().kind == :mirror and @rooms.has(place) and place != old @place)
  claim if succeeds { @place == place } else { identical(self, old self) }

  if @here().kind is not :mirror { fail Refusal.nothing_to_use }
  if not @rooms.has(place) { fail Refusal.not_remembered }
  if place == @place { fail Refusal.already_there }
  @step_to(place)
}

// A step that she has no water for is her last, unless it ends at a Well.
fn Game.step_to(edit self, place: Place) {
  require @rooms.has(place) and place != @place

  @place = place
  @steps = one_more_step(@steps)
  if @here().kind is :well {
    @water = flask_size
  } else if @water >= @step_cost() {
    @water -= @step_cost()
  } else {
    @water = 0
    @ending = :parched
  }
}

// If `may_come_back`, this room takes the place of any other that she could have brought back.
pub fn Game.forget(edit self, place: Place, may_come_back: Bool) {
  claim succeeds == ((old @rooms).has(place) and place != old @place)
  claim if succeeds { not @rooms.has(place) } else { identical(self, old self) }
  claim every other: Place {
    other == place or @rooms.get(other) == (old @rooms).get(other)
  }

  if place == @place { fail Refusal.standing_there }
  room = @rooms.swap_remove(place) else fail Refusal.not_remembered
  if may_come_back {
    @forgotten = Forgotten { place, room, had_lost_parcel: @has_ever_lost_parcel }
  }

  if room.item == :parcel { @has_ever_lost_parcel = true }
}

// She has one free hand, so picking a thing up, putting it down and trading it are all one action.
pub fn Game.swap_item(edit self) {
  claim @hand == (old self).here().item and @here().item == old @hand
  claim identical(self, Game { ..old self, rooms: @rooms, hand: @hand })

  if @hand is none and @here().item is none { fail Refusal.nothing_to_take }
  swap(edit @hand, edit @rooms[@place].item)
}

// Opens a gate, climbs the stairs or delivers the parcel, if this is the room for it.
pub fn Game.use_room(edit self) {
  claim if fails { identical(self, old self) }

  // The parcel is never left downstairs, and nobody wins without it or past a closed gate.
  claim if @floor != old @floor or @ending != old @ending {
    @hand == :parcel and (old self).here().gate is none
  }

  kind = @here().kind
  if kind is not :stairs | :throne { fail Refusal.nothing_to_use }
  if @here().gate is some(key) {
    if @hand != key { fail Refusal.needs_key }
    @rooms[@place].gate = none
    return
  }

  if @hand != :parcel { fail Refusal.needs_parcel }
  if kind is :stairs { @climb() } else { @ending = :delivered }
}

// The new floor has no Well yet, so she starts it with a full flask.
fn Game.climb(edit self) {
  @floor = floor_above(@floor) else panic("the top floor has no stairs")
  @rooms = only_room(@place, :hall)
  @forgotten = none
  @water = flask_size
  @steps = one_more_step(@steps)
}

pub table Refusal | message: Str {
  wall            | "There's no door on that side."
  locked          | "That door is locked. The iron key would open it."
  needs_key       | "A gate bars the way, and its key isn't in your hand."
  eighth_room     | "You can't hold another room in mind."
  standing_there  | "You can't forget the room that you're standing in."
  already_there   | "You're in that room already."
  not_remembered  | "You don't remember such a room."
  nothing_to_take | "There's nothing here to pick up."
  needs_parcel    | "You need to have the parcel in your hand."
  nothing_to_use  | "There's nothing here to use."
  none_forgotten  | "There's nothing to bring back."
  place_taken     | "That room won't come back to you. Another stands in its place."
  item_elsewhere  | "That room won't come back to you. What lay in it has turned up elsewhere."
  kinds_clash     | "That room won't come back to you. Its kind clashes with a neighbor's."
  doors_differ    | "That room won't come back to you. Its doors don't match a neighbor's."
  would_be_eighth | "That room won't come back to you. Your mind is full."
}

pub fn Game.here(self) -> Room { @rooms[@place] }

pub fn Game.is_in_progress(self) -> Bool { @steps > 0 and @ending is none }

// `==` can't compare an Rng, so this goes field by field.
pub fn Game.is_same_as(self, other: Game) -> Bool {
  (@rooms == other.rooms and @floor == other.floor and @place == other.place)
    and (@hand == other.hand and @has_ever_lost_parcel == other.has_ever_lost_parcel)
    and (@steps == other.steps and @water == other.water and @ending == other.ending)
    and (@rng.stand_in() == other.rng.stand_in() and @forgotten == other.forgotten)
}

// An item that isn't within reach was never found, or was forgotten with its room.
pub fn Game.is_within_reach(self, item: Item) -> Bool {
  claim result == not is_nowhere(self, item)

  @hand == item or @rooms.any((_, room) => room.item == item)
}

// The parcel comes first, so that a Vault gives it back before it offers the gold key.
fn Game.missing_items(self) -> List<Item> {
  claim every item: Item { result.has(item) == is_nowhere(self, item) }
  claim if result.has(:parcel) { result[0] == :parcel }

  Item.all.filter(item => not @is_within_reach(item))
}

pub fn Game.step_cost(self) -> Size { @hand?.sips else 1 }

pub fn Game.place_of(self, number: Int) -> Place? {
  claim if result is some(place) { @rooms.get(place)?.number == number }
  claim every place, room in @rooms { room.number != number or result == some(place) }

  for place, room in @rooms {
    if room.number == number { return place }
  }

  none
}

// What a gap could become if she first forgot one of her rooms.
pub fn Game.outlook(self, gap: Place, forgotten: Place) -> Outlook {
  var others = copy @rooms
  _ = others.swap_remove(forgotten)
  rules.outlook(others, @floor, gap)
}

// This is apart so that it can be the one place where the game may panic, after 2^56 steps.
pub fn one_more_step(steps: Size) -> Size { steps + 1 }

fn only_room(place: Place, kind: Kind) -> Rooms {
  var rooms = Rooms()
  rooms[place] = builder.first_room(place, kind)
  rooms
}

fn free_number(rooms: Rooms) -> RoomNumber {
  proved require rooms.size < memory_size
  claim never panics
  claim every _, room in rooms { room.number != result }
  claim every lower in 1..result { is_taken(rooms, lower) }

  for number in 1..memory_size + 1 {
    if rooms.all((_, room) => room.number != number) { return number }
  }

  // Seven numbers can't all be in use in fewer rooms.
  spec numbers = rooms.values().map(room => room.number)
  proof pigeonhole(range_list(1, 8), number => number, numbers)
  panic("a room was built while her memory was full")
}
