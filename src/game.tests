// The pub functions set up games for any test. They're here because only this module can build a
// Game. The tests of her actions follow them.

// Starts a game in a room that would take many steps to reach.
pub fn starting_in(floor: Floor, kind: Kind, seed: Int = 1) -> Game {
  require kind != if floor == :top { :stairs } else { :throne }

  Game { rooms: only_room(entrance, kind), floor, place: entrance, rng: random.new(seed) }
}

// Sets up a game that play would seldom reach. In most, she stands by a place with a recipe's needs
// around it. The recipe may be another floor's, which mustn't work here.
pub fn staged(floor: Floor, seed: Int) -> Game {
  var dice = random.new(seed), rooms = Rooms()
  center = Place { x: dice.below(5), y: dice.below(5) }
  var around = Side.all.filter_map(side => center.next(side))
  dice.shuffle(edit around)
  recipes = rules.recipes(Floor.all[dice.below(3)])
  needs = recipes[if dice.below(2) == 0 { 0 } else { dice.below(recipes.size) }].needs
  for at, place in around.first_items(needs.size) {
    if builder.staged_room(rooms, floor, place, needs[at], edit dice) is some(room) {
      rooms[place] = room
    }
  }

  size = min(rooms.size + 1 + dice.below(12), memory_size)
  while rooms.size < size {
    place = Place { x: dice.below(5), y: dice.below(5) }
    if (place.x - center.x).abs() + (place.y - center.y).abs() > 3 { continue }
    kind = Kind.all[dice.below(Kind.all.size)]
    if builder.staged_room(rooms, floor, place, kind, edit dice) is some(room) {
      rooms[place] = room
    }
  }

  places = rooms.keys()
  var hand: Item? = none
  for item in Item.all {
    place = places[dice.below(places.size)]
    match dice.below(4) {
      0 => {}
      1 => hand = item
      else => rooms[place].item = item
    }
  }

  water = dice.below(flask_size + 1)
  Game { rooms, floor, place: places[0], hand, steps: 1, water, rng: random.new(seed) }
}

// She's in the first of these rooms, on the ground floor.
pub fn remembering(rooms: Rooms) -> Game {
  Game { rooms, place: rooms.keys()[0], rng: random.new(1) }
}

// The same game once for each of its rooms, with her standing there.
pub fn in_each_room(game: Game) -> List<Game> {
  game.rooms.keys().map(place => Game { ..game, place })
}

// She's in a room of this kind with this much water, once for each way that things can be in her
// hand and on the floor, and with any gate open and shut.
pub fn with_anything_at_hand(floor: Floor, kind: Kind, water: Sips) -> List<Game> {
  things: List<Item?> = [none, :parcel, :iron_key, :gold_key]
  var games = List<Game>()
  for hand in things {
    for item in things.filter(item => item is none or item != hand) {
      for gate in Set.of([none, builder.gate_of(kind, floor)]) {
        var game = Game { ..starting_in(floor, kind), hand, water }
        game.rooms[entrance] = Room { ..game.here(), item, gate }
        games.push(game)
      }
    }
  }

  games
}

pub fn having_lost_parcel(game: Game) -> Game { Game { ..game, has_ever_lost_parcel: true } }

// The same game, with any room to bring back, even one that play couldn't give.
pub fn with_forgotten(game: Game, room: Room) -> Game {
  Game { ..game, forgotten: Forgotten { place: entrance, room, had_lost_parcel: false } }
}

// The same rooms, with other luck to come.
pub fn with_luck(game: Game, seed: Int) -> Game { Game { ..game, rng: random.new(seed) } }

// Wanders until she holds seven rooms and stands by a door to an eighth, and returns its side.
fn Game.fill_memory(edit self) -> Side {
  var dice = random.new(1)
  loop {
    side = Side.all[dice.below(4)]
    @walk(side) catch refusal {
      if refusal is :eighth_room { return side }
    }
  }
}

test "a remembered room is the same when she comes back" (seed: Int) {
  var game = Game.new(seed)
  game.walk(:north)
  first = game.here()
  game.walk(:south)
  game.walk(:north)
  expect game.here() == first and game.steps == 3 and game.rooms.size == 2
}

test "a forgotten room is built afresh, with its door still in place" {
  var game = Game.new(1), seen = Set<Room>()
  for _ in 0..6 {
    game.walk(:north)
    seen.add(game.here())
    game.walk(:south)
    game.forget(Place { x: 2, y: 3 }, may_come_back: false)
  }

  expect seen.size > 3 and game.rooms.size == 1
}

test "an eighth room needs one to be forgotten, and takes its number" {
  var game = Game.new(1)
  side = game.fill_memory()
  expect game.rooms.size == 7
  number = if game.here().number == 3 { 4 } else { 3 }
  game.forget(game.place_of(number) else panic("each number is in use"), may_come_back: false)
  game.walk(side)
  expect game.here().number == number
}

test "she can't walk through a wall, or forget where she stands" {
  var game = Game.new(1)
  expect game.walk(:south) fails :wall
  expect game.forget(entrance, may_come_back: false) fails :standing_there
  expect game.forget(Place { x: 0, y: 0 }, may_come_back: false) fails :not_remembered
}

// Paces between the room that she's in and the one to its north, which mustn't be Wells.
fn Game.pace(edit self, steps: Int) {
  for step in 0..steps {
    @walk(if step % 2 == 0 { :north } else { :south })
  }
}

test "each step costs a sip, and a Well fills the flask" {
  var game = Game.new(3)
  game.swap_item()
  game.walk(:north)
  game.pace(4)
  expect game.water == flask_size - 5
  game.walk(:south)
  expect game.water == flask_size
}

test "with a dry flask, only a step to a Well saves her" {
  var game = Game.new(3)
  game.swap_item()
  game.walk(:north)
  game.pace(flask_size - 2)
  game.water -= 1
  expect game.water == 0 and game.ending is none

  var saved = copy game
  saved.walk(:south)
  game.walk(:north)
  expect saved.ending is none and game.ending == :parched
}

test "the parcel doubles the cost of a step, and one sip isn't enough for it" {
  var game = Game.new(3)
  game.walk(:north)
  expect game.water == flask_size - 2
  game.water = 1
  game.walk(:north)
  expect game.ending == :parched
}

test "the parcel stays where she puts it" {
  var game = Game.new(3)
  game.swap_item()
  game.walk(:north)
  expect game.hand is none and game.rooms[entrance].item == :parcel
  expect game.swap_item() fails :nothing_to_take
  game.walk(:south)
  game.swap_item()
  expect game.hand == :parcel and game.here().item is none
}

// In this palace, these steps end in an Armory that has a Vault forced to its east.
fn Game.walk_to_vault_door(edit self) {
  for side in [Side.north, :south, :west, :east, :east, :west, :north] { @walk(side) }
}

test "a parcel that was forgotten turns up in the next Vault, and in no other" {
  var game = Game.new(3)
  game.walk_to_vault_door()
  var careful = copy game
  careful.walk(:east)
  expect careful.here().kind == :vault and careful.here().item != :parcel

  game.walk(:south)
  game.swap_item()
  game.walk(:north)
  game.forget(entrance, may_come_back: false)
  expect not game.is_within_reach(:parcel) and game.has_ever_lost_parcel
  game.walk(:east)
  expect game.here().kind == :vault and game.here().item == :parcel
}

test "the stairs need the parcel, and lead to a fresh floor with a full flask" {
  var game = starting_in(:ground, :stairs)
  game.swap_item()
  game.walk(:north)
  expect game.use_room() fails :nothing_to_use
  game.walk(:south)
  expect game.use_room() fails :needs_parcel
  game.swap_item()
  game.use_room()
  expect game.floor == :middle and game.rooms.size == 1 and game.here().kind == :hall
  expect game.water == flask_size and game.hand == :parcel and game.steps == 3
}

// Forgets the room to the north and enters it again, until it's one that `is_wanted`.
fn Game.reroll_north(edit self, is_wanted: fn(Room) -> Bool) {
  for _ in 0..500 {
    @walk(:north)
    if is_wanted(@here()) { return }
    tried = @place
    @walk(:south)
    @forget(tried, may_come_back: false)
  }

  panic("no such room was built")
}

test "the iron key is in the first Closet, and in another only once that's forgotten" {
  var game = starting_in(:middle, :well)
  game.reroll_north(room => room.kind == :closet)
  expect game.here().item == :iron_key
  closet = game.place
  game.walk(:south)
  game.forget(closet, may_come_back: false)
  game.reroll_north(room => room.kind == :closet)
  game.swap_item()
  expect game.hand == :iron_key and game.here().item == :parcel

  game.walk(:south)
  game.forget(closet, may_come_back: false)
  game.reroll_north(room => room.kind == :closet)
  expect game.here().item is none
}

test "a locked door needs the iron key, and then stays open" {
  var game = starting_in(:middle, :well)
  game.reroll_north(room => room.doors.north == :locked)
  expect game.walk(:north) fails :locked
  expect game.unlock(:north) fails :locked
  game.hand = :iron_key
  game.unlock(:north)
  game.hand = none
  game.walk(:north)
  expect game.here().doors.south == :open
}

test "a gate opens only to its own key, and the parcel is needed after that" {
  var game = starting_in(:top, :throne)
  game.rooms[entrance].gate = :gold_key
  for wrong in [Item.parcel, :iron_key] {
    game.hand = wrong
    expect game.use_room() fails :needs_key
  }

  game.hand = :gold_key
  game.use_room()
  expect game.here().gate is none
  expect game.use_room() fails :needs_parcel
}

test "any room that's brought back at once is as it was, and so is the rest of the game" {
  (floor, has_lost_parcel) = (each(Floor.all), each(true, false))
  for seed in 0..200 {
    was = Game { ..staged(floor, seed), has_ever_lost_parcel: has_lost_parcel }
    for place in was.rooms.keys().filter(place => place != was.place) {
      var game = copy was
      game.forget(place, may_come_back: true)
      expect game.bring_back() == was.rooms[place].kind and game.is_same_as(was)
      expect game.bring_back() fails :none_forgotten
    }
  }
}

test "a room doesn't come back if what lay in it has turned up elsewhere" {
  var game = Game.new(3)
  game.walk_to_vault_door()
  game.walk(:south)
  game.swap_item()
  game.walk(:north)
  game.forget(entrance, may_come_back: true)
  game.walk(:east)
  expect game.here().item == :parcel
  if each(true, false) { game.swap_item() }

  was = game
  expect game.bring_back() fails :item_elsewhere
  expect game.is_same_as(was) and game.has_ever_lost_parcel
}

test "a step through a Mirror needs water too, unless it reaches a Well" {
  var game = starting_in(:ground, :well)
  game.walk(:east)
  other = game.place
  game.walk(:west)
  game.reroll_north(room => room.kind == :mirror)
  game.water = each(0, 1)

  var saved = copy game
  saved.pass_through_mirror(entrance)
  game.pass_through_mirror(other)
  expect saved.ending is none and saved.water == 30
  expect game.ending == :parched and game.water == 0
}
