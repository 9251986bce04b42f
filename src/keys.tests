// The claims in app.stet are about inputs. These tests check the way from a key to an input.
import random
import /test/presses { fill_mind_in_39, printable_keys, ways_into_modes }
import ./app { App, playing }
import ./game { in_each_room, staged, starting_in }
import ./helpers/session { press }
import ./room { Floor, Item, Side }

// The keys as README.md and the screen give them, by what a terminal sends.
table meaning(sent: Str) -> Input? {
  "w" or "\x1b[A"                => :move(:north)
  "d" or "\x1b[C"                => :move(:east)
  "s" or "\x1b[B"                => :move(:south)
  "a" or "\x1b[D"                => :move(:west)
  "W" or "A" or "S" or "D"       => :capital_move
  "1"                            => :number(1)
  "2"                            => :number(2)
  "3"                            => :number(3)
  "4"                            => :number(4)
  "5"                            => :number(5)
  "6"                            => :number(6)
  "7"                            => :number(7)
  "f" or "F"                     => :forget
  "u" or "U"                     => :bring_back
  " "                            => :swap_item
  "\r"                           => :use_room
  "y" or "Y"                     => :yes
  "n" or "N"                     => :no
  "\x1b" or "\x1b[" or "\x1b[1;" => :cancel
  "p" or "P"                     => :next_palace
  "r" or "R"                     => :restart
  "?"                            => :help
  "q" or "Q"                     => :quit
  else                           => none
}

fn expect_key_to_mean_its_input(edit state: App, sent: Str) {
  var wanted = copy state
  if meaning(sent) is some(input) { wanted.handle(input) }
  _ = press(edit state, sent)
  expect (state.palace, state.mode, state.message) == (wanted.palace, wanted.mode, wanted.message)
  (game, other) = (state.game, wanted.game)
  expect (game.floor, game.place, game.rooms) == (other.floor, other.place, other.rooms)
  expect (game.hand, game.steps, game.water) == (other.hand, other.steps, other.water)
  expect game.ending == other.ending
}

test "each key has one meaning, and the rest have none" {
  earlier = each(ways_into_modes)
  var start = App.new(3)
  _ = press(edit start, earlier)

  special: List<Text> = [
    "\r", "\x1b", "\x1b[A", "\x1b[B", "\x1b[C", "\x1b[D", "\t", "\x7f", "\x1b[3~", "é",
  ]
  ctrl_y_and_w: List<Text> = ["\x19", "\x17"]
  pasted: List<Text> = ["\x1b[200~y\x1b[201~", "\x1b[200~w\x1b[201~"]
  cut_short_and_whole: List<Text> = ["\x1b[", "\x1b[1;", "\x1b[1;2A", "\x1b[99z"]
  for sent in printable_keys + special + ctrl_y_and_w + pasted + cut_short_and_whole {
    var state = copy start
    expect_key_to_mean_its_input(edit state, sent)
  }
}

test "the screen adds nothing to what she presses, and drops nothing" {
  floor = each(Floor.all)
  choices = "wasdwasd1234567fu  \r\r\ryn\x1b?"
  var dice = random.new(1)
  for seed in 0..40 {
    for game in in_each_room(staged(floor, seed)) {
      var state = playing(game)
      for _ in 0..8 {
        at = dice.below(choices.size)
        expect_key_to_mean_its_input(edit state, choices[at..at + 1])
      }
    }
  }
}

test "stepping out of a Mirror changes no room, and nothing in her hand" {
  floor = each(Floor.all)
  var items_met = Set<Item>()
  for seed in 0..100 {
    for game in in_each_room(staged(floor, seed)).filter(game => game.here().kind is :mirror) {
      for place, room in game.rooms {
        var state = playing(game)
        _ = press(edit state, "\r{room.number}")
        expect state.game.place == place and state.game.hand == game.hand
        expect state.game.rooms == game.rooms
        if room.item is some(item) and game.hand is none { items_met.add(item) }
      }
    }
  }

  expect items_met.size == 3
}

// Each way that these bytes can arrive, where the program gives up waiting after each piece.
fn ways_to_split(bytes: Str) -> List<List<Text>> {
  var ways: List<List<Text>> = [[bytes]]
  for at in 1..bytes.size {
    for rest in ways_to_split(bytes[at..]) { ways.push([Text(bytes[..at])] + rest) }
  }

  ways
}

// She's exploring, picking a room to forget, asked about an eighth room, and gazing into a Mirror.
fn states_where_keys_walk() -> List<App> {
  var states = List<App>()
  for keys in ["", "f", "d"] {
    var state = App.new(39)
    _ = press(edit state, fill_mind_in_39 + keys)
    states.push(state)
  }

  var at_mirror = playing(starting_in(:ground, :mirror))
  _ = press(edit at_mirror, "wsad\r")
  states.push(at_mirror)
  expect states.map(state => state.mode)
    == [:exploring, :forgetting(none), :forgetting(:east), :gazing]
  states
}

test "however an arrow arrives, she goes where it points or nowhere, and forgets nothing" {
  // Terminals have two codes for an arrow, and longer ones with Shift or Ctrl held.
  (front, side) = (each("\x1b[", "\x1bO", "\x1b[1;2", "\x1b[1;5"), each(Side.all))
  for start in states_where_keys_walk() {
    from = start.game.place
    for pieces in ways_to_split(front + ["A", "C", "B", "D"][Int(side)]) {
      var state = copy start
      for piece in pieces { _ = press(edit state, piece) }
      expect state.game.place == from or state.game.place == from.next(side)
      expect start.game.rooms.all((place, room) => state.game.rooms.get(place) == room)
    }
  }
}
