// Taking back a forgetting with u, from the keys to the screen.
import random { Rng }
import /src/app { App, Input, playing }
import /src/game { Game, staged }
import /src/guide
import /src/helpers/screen { Screen, ShownRules, kinds_around }
import /src/helpers/session { press }
import /src/room { Floor, Place, Room, Side, opposite }
import /test/presses { fill_mind_in_39, win }
import /test/wording { forget_question, nothing_to_bring_back, offers_u, well_again }

const refused = "That room won't come back to you."
const offers_vault = "The parcel is lost. It will turn up in a new Vault."

const entrance = Place { x: 2, y: 4 }

fn Screen.message(self) -> Text { @line(22) }

// The rooms on the plan, in the order of their numbers.
fn Screen.names(self) -> List<Text> {
  @rooms().values().sorted_by(room => room.number).map(room => "{room.kind.title} {room.number}")
}

fn Screen.has_status(self, steps: Int, sips: Int) -> Bool {
  @line(0).contains("Steps {steps} ") and @line(0).contains(" {sips} ")
}

test "u brings back the room that she forgot, once" {
  var state = App.new(3)
  expect press(edit state, "u").message() == nothing_to_bring_back
  shown = press(edit state, "wwf1u")
  expect shown.message() == well_again and shown.has_status(2, 26)
  expect shown.names() == ["Well 1", "Armory 2", "Library 3"]
  expect press(edit state, "u").message() == nothing_to_bring_back
}

test "the parcel comes back with its room" {
  var state = App.new(3)
  shown = press(edit state, " wf1yu")
  expect shown.names()[0] == "Well 1" and shown.has_status(1, 29)
  expect shown.rooms()[entrance].item == :parcel and not state.game.has_ever_lost_parcel
  fetched = press(edit state, "s ")
  expect fetched.line(0).ends_with("Hand  parcel") and fetched.has_status(2, 30)
}

test "after she has walked on, a room whose number is taken gets the lowest free one" {
  var state = App.new(3)
  walked = press(edit state, "wwf1w")
  expect walked.names()[0] == "Mirror 1"
  shown = press(edit state, "u")
  expect shown.names() == ["Mirror 1", "Armory 2", "Library 3", "Well 4"]
  expect shown.rooms()[entrance].kind == :well and shown.has_status(3, 24)
  expect shown.couriers() == walked.couriers() and state.game.here().kind == :mirror
}

test "only the last room comes back, and keeps its number though a lower one is free" {
  var state = App.new(3)
  expect press(edit state, "wwf1f2u").names() == ["Armory 2", "Library 3"]
  expect press(edit state, "u").message() == nothing_to_bring_back
}

test "a room doesn't come back if another stands in its place" {
  var state = App.new(3)
  _ = press(edit state, "wsf2ws")
  was = state.game
  for _ in 0..2 {
    shown = press(edit state, "u")
    expect shown.message() == "{refused} Another stands in its place." and shown.has_status(4, 30)
    expect shown.names() == ["Well 1", "Library 2"] and state.game.is_same_as(was)
  }
}

test "u says why it refuses" {
  (palace, keys, reason) = each(
    (3, "wsf2wsu", "Another stands in its place."),
    (539, " wasdddwf4f1yau", "What lay in it has turned up elsewhere."),
    (19, "wsf2dwu", "Its kind clashes with a neighbor's."),
    (7, "wsf2dwu", "Its kind clashes with a neighbor's."),
    (3, "wsf2dwu", "Its doors don't match a neighbor's."),
  )
  var state = App.new(palace)
  expect press(edit state, keys).message() == "{refused} {reason}"
}

test "a lost parcel's line offers u until her mind is full" {
  var state = App.new(9)
  expect press(edit state, " waf2ddwwaf1y").message() == offers_u
  expect press(edit state, "dw").message() == offers_vault
  expect press(edit state, "u").message() == "{refused} Your mind is full."
}

test "u brings nothing back at a question, and still can afterward" {
  var state = App.new(3)
  asked = press(edit state, "wwf1fu")
  expect asked.prompt() == [forget_question] and not asked.rooms().has(entrance)
  _ = press(edit state, "\x1b")
  expect not press(edit state, "qu").rooms().has(entrance) and state.mode is :exploring
  expect press(edit state, "u").message() == well_again
}

test "at any question, in the help, after an ending and in a small terminal, u is like Space" {
  // In each, she has forgotten a room with f. These leave her picking a room, with a full mind,
  // warned, gazing, in the help, asked by q or r, parched, and in a small terminal.
  (palace, keys, size) = each(
    (3, "wwf1f", (80, 24)),
    (39, fill_mind_in_39 + "f3dw", (80, 24)),
    (3, "w wf1f2", (80, 24)),
    (3, "wwf1w\r", (80, 24)),
    (3, "wwf1?", (80, 24)),
    (3, "wwf1q", (80, 24)),
    (3, "wwf1r", (80, 24)),
    (3, "wwf1" + "sw".repeat(7), (80, 24)),
    (3, "wwf1", (60, 20)),
    (3, "wwf1q", (60, 20)),
  )
  var by_u = App.new(palace)
  _ = press(edit by_u, keys)
  was = by_u.game
  expect was.forgotten is not none
  expect by_u.mode is not :exploring or was.ending is not none or size == (60, 20)

  var by_space = copy by_u
  expect press(edit by_u, "u", size) == press(edit by_space, " ", size)
  expect by_u.mode == by_space.mode and by_u.game.is_same_as(was)
}

test "beginning again drops the room" {
  var state = App.new(3)
  parched = "sw".repeat(7)
  shown = press(edit state, "wwf1" + each("ry", parched + "r", parched + "p") + "u")
  expect shown.message() == nothing_to_bring_back and shown.has_status(0, 30)
}

test "a win is the same if each forgetting is taken back and done again, and climbing drops one" {
  var keys = Text(win)
  for number in 1..=7 { keys = keys.replace("f{number}", "f{number}uf{number}") }
  first_climb = keys.find_or_end('\r') + 1

  var state = App.new(9)
  expect press(edit state, keys[..first_climb]).line(0).starts_with("Floor 2/3")
  expect press(edit state, "u").message() == nothing_to_bring_back
  expect press(edit state, keys[first_climb..]).has_status(158, 22)
  expect state.game.ending == :delivered
}

// Presses f and the room's number, with a yes for any warning.
fn forget(edit state: App, room: Room) {
  for input in [Input.forget, :number(room.number), :yes] { state.handle(input) }
}

// Any move within a game, apart from u.
fn any_move(edit dice: Rng) -> Input {
  match dice.below(12) {
    0 | 1 => :number(1 + dice.below(7))
    2 => [Input.forget, :cancel, :yes][dice.below(3)]
    3 => [Input.swap_item, :use_room][dice.below(2)]
    else => :move(Side.all[dice.below(4)])
  }
}

test "after f and u, play goes on as if she had never forgotten" {
  floor = each(Floor.all)
  var dice = random.new(1)
  for seed in 0..60 {
    start = playing(staged(floor, seed))
    for room in start.game.rooms.values().filter(room => room != start.game.here()) {
      var plain = copy start, undone = copy start
      forget(edit undone, room)
      undone.handle(:bring_back)
      for _ in 0..60 {
        expect undone.game.is_same_as(plain.game) and undone.mode == plain.mode
        input = any_move(edit dice)
        plain.handle(input)
        undone.handle(input)
      }

      expect press(edit undone, "") == press(edit plain, "")
    }
  }
}

// She's told the first of these that applies.
table Obstacle | reason: Str {
  place_taken  | "Another stands in its place."
  twin_item    | "What lay in it has turned up elsewhere."
  bad_neighbor | "Its kind clashes with a neighbor's."
  other_door   | "Its doors don't match a neighbor's."
  full_mind    | "Your mind is full."
}

// Each rule that would be broken if this room were simply put back.
fn obstacles(game: Game, place: Place, room: Room, rules: ShownRules) -> List<Obstacle> {
  things = game.rooms.values().map(other => other.item) + [game.hand]
  Obstacle.all.filter(obstacle => match obstacle {
    :full_mind => game.rooms.size == 7
    :place_taken => game.rooms.has(place)
    :other_door => Side.all.any(side => {
      place.next(side) is some(next)
        and game.rooms.get(next) is some(neighbor)
        and neighbor.doors.on(opposite(side)) != room.doors.on(side)
    })
    :bad_neighbor => not rules.permits(kinds_around(game.rooms, place), room.kind)
    :twin_item => room.item is not none and things.has(room.item)
  })
}

// Presses u, and returns what stood in the room's way.
fn expect_true_outcome(was: Game, place: Place, room: Room, rules: ShownRules) -> List<Obstacle> {
  var state = playing(was)
  state.handle(:bring_back)
  now = state.game
  expect (now.floor, now.place, now.hand) == (was.floor, was.place, was.hand)
  expect (now.steps, now.water) == (was.steps, was.water)

  in_the_way = obstacles(was, place, room, rules)
  if in_the_way.is_empty() {
    free = [1, 2, 3, 4, 5, 6, 7].filter(n => was.rooms.all((_, other) => other.number != n))
    var wanted = copy was.rooms
    wanted[place] = if free.has(room.number) { room } else { Room { ..room, number: free[0] } }
    expect now.rooms == wanted and state.message == "You remember the {room.kind.title} again."
  } else {
    expect now.is_same_as(was) and state.message == "{refused} {in_the_way[0].reason}"
  }

  // The hint offers u just where that gives her the parcel back.
  hint = guide.room_hint(was)
  if hint.starts_with("The parcel is lost.") {
    expect hint == if now.is_within_reach(:parcel) { offers_u } else { offers_vault }
  }

  in_the_way
}

test "wherever she has walked since, the room comes back or she's told the first rule it would break" {
  var dice = random.new(1), outcomes = Set<List<Obstacle>>()
  for floor in Floor.all {
    for seed in 0..400 {
      var start = playing(staged(floor, seed))
      rules = press(edit start, "").rules()
      for place, room in start.game.rooms {
        if place == start.game.place { continue }
        var state = copy start
        forget(edit state, room)
        for _ in 0..12 {
          // If her mind is full, the number names a room, which u never brings back.
          for input in [Input.move(Side.all[dice.below(4)]), :number(1 + dice.below(7)), :cancel] {
            state.handle(input)
          }

          if state.game.ending is not none { break }
          outcomes.add(expect_true_outcome(state.game, place, room, rules))
        }
      }
    }
  }

  // Each obstacle was met by itself, and along with the next.
  expect outcomes.has([]) and Obstacle.all.all(obstacle => outcomes.has([obstacle]))
  for at in 1..Obstacle.all.size {
    expect outcomes.any(met => met.first_items(2) == Obstacle.all[at - 1..at + 1])
  }
}

test "a room that's forgotten to enter an eighth doesn't come back" {
  var state = App.new(39)
  expect press(edit state, fill_mind_in_39 + "d3u").message() == nothing_to_bring_back
}
