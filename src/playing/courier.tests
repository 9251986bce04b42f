// A simple player, to show that the game can be won and isn't won by luck. It uses the same inputs
// as a person, knows only what's on the screen, and never uses a Mirror.
import random { Rng }
import /src/app { App, Input, playing }
import /src/builder
import /src/game { starting_in }
import /src/room { Floor, Item, Kind, Place, Rooms, Side, floor_size, opposite }
import /src/rules

// `kept` has the rooms that its plan needs, and may name one twice.
type Courier { app: App, dice: Rng, kept: List<Place> = [], well: Place? = none, moves: Size = 0 }

// The game has ended, or the courier is going in circles.
type Stopped {}

const patience = 1500

const everywhere =
  List.filled_by(floor_size * floor_size, at => Place { x: at % floor_size, y: at / floor_size })

fn distance(a: Place, b: Place) -> Int { (a.x - b.x).abs() + (a.y - b.y).abs() }

fn around(place: Place) -> List<Place> { Side.all.filter_map(side => place.next(side)) }

fn Courier.is_kept(self, place: Place) -> Bool { @kept.has(place) or @well == place }

fn Courier.kind_at(self, place: Place) -> Kind? { @app.game.rooms.get(place)?.kind }

// The rooms that it would still have if it forgot all that it could.
fn Courier.kept_rooms(self) -> Rooms {
  var rooms = copy @app.game.rooms
  rooms.retain((place, _) => @is_kept(place))
  rooms
}

fn Courier.forget(edit self, place: Place) {
  if place == @app.game.place or @is_kept(place) { return }
  number = @app.game.rooms.get(place)?.number else return
  @app.handle(:forget)
  @app.handle(:number(number))
}

fn Courier.step(edit self, side: Side) {
  here = @app.game.place
  @app.handle(:move(side))
  if @app.mode is :forgetting(_) {
    spare = @app.game.rooms.keys().filter(place => place != here and not @is_kept(place))
    place = spare.max_by(place => distance(place, @well else here)) else fail Stopped {}
    @app.handle(:number(@app.game.rooms[place].number))
  }

  @moves += 1
  if @app.game.ending is not none or @moves > patience { fail Stopped {} }
  if @well is none and @app.game.here().kind is :well { @well = @app.game.place }
}

// Returns the first step and the length of the shortest way, hoping for doors in the gaps.
fn route(rooms: Rooms, from: Place, to: Place) -> (Side, Int)? {
  var lengths = Map.of_pairs([(to, 0)]), queue = Deque<Place>()
  queue.push_back(to)
  while queue.pop_front() is some(place) {
    for side in Side.all {
      next = place.next(side) else continue
      if rooms.get(place)?.doors.on(side) is some(:wall | :locked) { continue }
      if rooms.get(next)?.doors.on(opposite(side)) is some(:wall | :locked) { continue }
      if lengths.has(next) { continue }
      if next == from { return (opposite(side), lengths[place] + 1) }
      lengths[next] = lengths[place] + 1
      queue.push_back(next)
    }
  }

  none
}

// If there's no way there, it forgets what it can and steps aside, to get other doors.
fn Courier.step_toward(edit self, target: Place) {
  if route(@app.game.rooms, @app.game.place, target) is some((side, length))
      and length <= distance(@app.game.place, target) + 4 {
    return @step(side)
  }

  for place in everywhere { @forget(place) }
  @step(route(@app.game.rooms, @app.game.place, target)?.0 else @any_door())
}

fn Courier.any_door(edit self) -> Side {
  doors = Side.all.filter(side => @app.game.here().doors.on(side) is :open)
  @dice.choice(doors) else panic("she's walled in")
}

fn Courier.drink_if_low(edit self) {
  well = @well else return
  if @app.game.water > (distance(@app.game.place, well) + 6) * @app.game.step_cost() { return }
  while @app.game.place != well { @step_toward(well) }
}

fn Courier.go_to(edit self, target: Place) {
  @drink_if_low()
  while @app.game.place != target {
    @step_toward(target)
    if @app.game.place != target and @app.game.water < 6 { @drink_if_low() }
  }
}

// Has the room at this place built again, with no neighbors that it can do without.
fn Courier.rebuild(edit self, spot: Place) {
  @drink_if_low()
  if @app.game.place == spot { @step(@any_door()) }
  for place in around(spot) + [spot] { @forget(place) }
  @go_to(spot)
}

fn Courier.could_roll(self, kind: Kind, spot: Place) -> Bool {
  rules.chances(@kept_rooms(), @app.game.floor, spot).any(chance => chance.kind == kind)
}

// Tries to get a room of this kind at one of these spots, by its recipe if it has one.
fn Courier.make(edit self, kind: Kind, spots: [Place]) -> Place? {
  recipe = rules.recipes(@app.game.floor).first_where(recipe => recipe.makes == kind)
  for _ in 0..12 {
    if spots.first_where(spot => @kind_at(spot) == kind) is some(done) { return done }
    free =
      spots.filter(spot => not @is_kept(spot) and (recipe is not none or @could_roll(kind, spot)))
    needs = recipe?.needs else []
    efforts = free.map(spot => @effort(spot, needs) + @dice.below(3))
    best = try efforts.find_min_by(effort => effort)
    @make_at(free[best], needs)
  }

  none
}

fn Courier.effort(self, spot: Place, needs: [Kind]) -> Int {
  ready = needs.count(need => around(spot).any(place => @kind_at(place) == need))
  room_to_work = if needs.is_empty() { 0 } else { around(spot).count(place => not @is_kept(place)) }
  walk = if spot == @app.game.place { 2 } else { distance(spot, @app.game.place) }
  2 * walk + distance(spot, @well else spot) - 6 * ready - 3 * room_to_work
}

fn Courier.make_at(edit self, spot: Place, needs: [Kind]) {
  (kept_before, had_well) = (@kept.size, @well is not none)
  var is_ready = true
  for need in needs.sorted_by(need => not around(spot).any(place => @kind_at(place) == need)) {
    if @make(need, around(spot)) is some(place) { @kept.push(place) } else { is_ready = false }
    if not had_well and @well is not none { is_ready = false }
    if not is_ready { break }
  }

  if is_ready { @rebuild(spot) }
  @kept.truncate(kept_before)
}

fn Courier.obtain(edit self, kind: Kind) -> Place {
  loop {
    if @make(kind, everywhere) is some(place) { return place }
    @step(@any_door())
  }
}

// It leaves the parcel at a Well, so that one memory does for both.
fn Courier.make_camp(edit self) -> Place {
  landing = @app.game.place
  @kept = [landing]
  @well = none
  @app.handle(:swap_item)
  well = @obtain(:well)
  @well = well
  @go_to(landing)
  @app.handle(:swap_item)
  @go_to(well)
  @app.handle(:swap_item)
  @kept.clear()
  well
}

fn Courier.fetch(edit self, key: Item) {
  while @app.game.hand != key {
    place = @obtain(builder.hiding_place(key))
    holder = everywhere.first_where(other => @app.game.rooms.get(other)?.item == key) else place
    @kept.push(holder)
    @go_to(holder)
    _ = @kept.pop()
    @app.handle(:swap_item)
    if @app.game.hand != key { @rebuild(place) }
  }
}

fn Courier.finish_floor(edit self) {
  camp = @make_camp()
  goal = @obtain(rules.goal(@app.game.floor).makes)
  @kept.push(goal)
  if @app.game.rooms[goal].gate is some(key) {
    @fetch(key)
    @go_to(goal)
    @app.handle(:use_room)
  }

  @go_to(camp)
  @app.handle(:swap_item)
  @go_to(goal)
  @app.handle(:use_room)
}

fn play(palace: Int) -> App {
  var courier = Courier { app: App.new(palace), dice: random.new(0) }
  for _ in Floor.all {
    courier.finish_floor() catch _ { break }
  }

  courier.app
}

test "a simple player wins about half of its games, and never quickly" {
  games = List.filled_by(60, palace => play(palace).game)
  wins = games.filter(game => game.ending == :delivered)
  expect 20 <= wins.size <= 45
  expect wins.all(game => game.steps > 100 and not game.has_ever_lost_parcel)
}

// Leaves the parcel next door to the Well that it starts at, and says yes to the warning.
fn Courier.lose_parcel(edit self) {
  @step(:north)
  @app.handle(:swap_item)
  left_in = @app.game.place
  @step(:south)
  @forget(left_in)
  @app.handle(:yes)
}

fn Courier.recover_and_finish(edit self) {
  @fetch(:parcel)
  @finish_floor()
}

test "on any floor, a player who loses the parcel can find it and go on" {
  floor = each(Floor.all)
  var finished = 0
  for seed in 0..12 {
    game = starting_in(floor, :well, seed)
    var courier = Courier { app: playing(game), dice: random.new(0), well: game.place }
    courier.lose_parcel()
    expect not courier.app.game.is_within_reach(:parcel)
    courier.recover_and_finish() catch _ { continue }
    if courier.app.game.floor != floor or courier.app.game.ending == :delivered { finished += 1 }
  }

  expect finished >= 3
}

test "walking about at random doesn't win" {
  inputs: List<Input> = Side.all.map(side => Input.move(side))
    + List.filled_by(7, at => Input.number(at + 1))
    + [Input.use_room, :swap_item, :yes]
  for seed in 0..60 {
    var app = App.new(seed), dice = random.new(seed)
    for _ in 0..patience { app.handle(inputs[dice.below(inputs.size)]) }
    expect app.game.ending != :delivered
  }
}
