// The screen tells the truth: it shows the game as it is, and what it promises comes about.
import /src/app { App, playing }
import /src/game { Game, in_each_room, staged, starting_in, with_anything_at_hand, with_luck }
import /src/guide
import /src/helpers/screen { Listed, Screen, everywhere, odds_in }
import /src/helpers/session { game_after, press }
import /src/room { Door, Floor, Item, Kind, Place, Side }
import /src/rules
import /test/presses { drain_flask_in_199, fill_mind_in_39 }

const games_per_floor = 500

fn expect_to_show(shown: Screen, game: Game) {
  expect shown.rooms() == game.rooms
  expect shown.couriers() == [game.place]

  status = "Floor {Int(game.floor) + 1}/3 Steps {game.steps} Water"
    + " {"█".repeat(game.water)}{"░".repeat(30 - game.water)} {game.water}"
    + " Hand {game.hand?.title else "empty"}"
  expect shown.line(0).words().list().join(" ") == status

  for number in 1..=7 {
    title = game.rooms.values().first_where(room => room.number == number)?.kind.title else "·"
    expect shown.text_at(11 * (number - 1), 17, 11).trim() == "{number} {title}"
  }
}

test "the plan, the list of rooms and the status line show just what she has" {
  floor = each(Floor.all)
  var doors = Set<(Side, Door)>(), gates = Set<Item>(), items = Set<Item>()
  for seed in 0..games_per_floor {
    var state = playing(staged(floor, seed))
    expect_to_show(press(edit state, ""), state.game)

    // She picks a room by the plan, so it has to be right during a question too.
    expect_to_show(press(edit state, "f"), state.game)

    for _, room in state.game.rooms {
      for side in Side.all { doors.add((side, room.doors.on(side))) }
      if room.gate is some(key) { gates.add(key) }
      if room.item is some(item) { items.add(item) }
    }
  }

  // The games had everything that this floor can have.
  expect items.size == 3
  expect (doors.size, gates.size) == if floor is :ground { (8, 0) } else { (12, 1) }
}

// Each floor's games have to reach all six of its recipes, or a test could pass by trying none.
fn expect_every_recipe(floor: Floor, seen: Set<Kind>) {
  expect seen == Set.of(rules.recipes(floor).map(recipe => recipe.makes))
}

fn key_for(side: Side) -> Str { ["w", "d", "s", "a"][Int(side)] }

fn can_open(game: Game, side: Side) -> Bool {
  door = game.here().doors.on(side)
  door is :open or (door is :locked and game.hand == :iron_key)
}

// Presses these keys in a copy of the game, with a yes for any warning, and returns the kind of
// room that she's then in, which has to be at `place`.
fn kind_reached(state: App, keys: [Text], place: Place) -> Kind {
  var trial = copy state
  for key in keys {
    _ = press(edit trial, key)
    if trial.mode is :warning(_, _) { _ = press(edit trial, "y") }
  }

  expect trial.game.place == place
  trial.game.here().kind
}

test "the plan labels just the gaps that the rules on the screen force" {
  floor = each(Floor.all)
  var seen = Set<Kind>()
  for seed in 0..games_per_floor {
    var state = playing(staged(floor, seed))
    shown = press(edit state, "")
    shown_rules = shown.rules()
    for gap in everywhere.filter(place => not state.game.rooms.has(place)) {
      expect shown.forecast(gap) == shown_rules.forced(state.game.rooms, gap)
      if shown.forecast(gap) is some(kind) { seen.add(kind) }
    }
  }

  expect_every_recipe(floor, seen)
}

// Checks what a door's line says of the place behind it, and then goes to see.
fn expect_true_of_door(state: App, shown: Screen, side: Side, said: Str) {
  game = state.game
  next = game.place.next(side) else panic("a door leads out of the palace")
  forced = shown.rules().forced(game.rooms, next)
  possible = shown.rules().possible(game.rooms, next)
  step = Text(key_for(side))
  if game.rooms.get(next) is some(room) {
    offer = if forced is some(kind) and kind != room.kind {
      ". Forget it to get the {kind.title}."
    } else {
      ""
    }

    expect said == "{room.kind.title}, as you remember it{offer}"
    if can_open(game, side) {
      expect kind_reached(state, [step], next) == room.kind
      expect possible.has(kind_reached(state, ["f{room.number}", step], next))
    }

    return
  }

  if forced is some(kind) {
    expect said == "{kind.title}, forced by its neighbors"
  } else {
    expect Set.of(odds_in(said).keys()) == Set.of(possible)
    chances = rules.chances(game.rooms, game.floor, next)
    total = F64(chances.sum(chance => chance.weight))
    for chance in chances {
      expect (F64(odds_in(said)[chance.kind]) - 100.0 * F64(chance.weight) / total).abs() <= 0.5
    }
  }

  if can_open(game, side) and game.rooms.size < 7 {
    expect possible.has(kind_reached(state, [step], next))
  }
}

test "each door's line follows the rules on the screen, and so does the room that she finds" {
  floor = each(Floor.all)
  var seen = Set<Kind>()
  for seed in 0..games_per_floor {
    var state = playing(staged(floor, seed))
    shown = press(edit state, "")
    doors = state.game.here().doors
    sides = Side.all.filter(side => doors.on(side) is not :wall)
    lines = shown.prompt()
    expect lines.size == sides.size
    for at, side in sides {
      start = ["↑ ", "→ ", "↓ ", "← "][Int(side)]
        + if doors.on(side) is :locked { "Locked " } else { "" }
      expect lines[at].starts_with(start)
      expect_true_of_door(state, shown, side, lines[at][start.size..])
      if state.game.place.next(side) is some(next) and shown.forecast(next) is some(kind) {
        if can_open(state.game, side) and state.game.rooms.size < 7 { seen.add(kind) }
      }
    }
  }

  expect_every_recipe(floor, seen)
}

test "on every floor, rooms come up as often as their door's line says" {
  floor = each(Floor.all)
  var doors_tried = 0
  for seed in 0..25 {
    var state = playing(staged(floor, seed))
    line = press(edit state, "").prompt()[0]
    if state.game.rooms.size == 7 or not line.starts_with("↑") or not line.contains("%") {
      continue
    }

    if state.game.here().doors.north is not :open { continue }

    var counts = Map<Kind, Int>()
    for luck in 0..2000 {
      var game = with_luck(state.game, luck)
      game.walk(:north)
      counts.increment(game.here().kind)
    }

    // One percent is 20 rooms. This allows half of one for rounding, and four for chance.
    for kind, percent in odds_in(line.trim_prefix("↑ ")) {
      expect (counts[kind] - 20 * percent).abs() <= 90
    }

    doors_tried += 1
  }

  expect doors_tried > 0
}

fn by_chance(numbers: [Int], kinds: [Kind]) -> Listed { Listed { numbers, kinds: Set.of(kinds) } }

fn forcing(numbers: [Int], kind: Kind) -> Listed {
  Listed { numbers, kinds: Set.of([kind]), is_forced: true }
}

test "with a full mind, she's shown the Garden that forgetting its neighbor allows" {
  var state = App.new(39)
  expect press(edit state, fill_mind_in_39 + "d").choices() == [
    by_chance([2, 4, 5, 6, 7], [:hall, :closet, :library, :kitchen, :mirror]),
    by_chance([3], [:hall, :closet, :library, :kitchen, :mirror, :garden, :armory]),
  ]
  _ = press(edit state, "3")
  expect state.game.here().kind == :garden
}

test "the room that she's in isn't among her choices, even if the forced one depends on it" {
  var state = App.new(413)
  expect press(edit state, " aawwddas").choices() == [
    forcing([1, 3, 4, 5, 7], :stairs),
    by_chance([2], [:hall, :closet, :garden, :armory, :well]),
  ]
  expect state.game.here().number == 6
}

test "she's shown that each choice forces another room" {
  var state = App.new(539)
  expect press(edit state, " wasdddwa").choices()
    == [forcing([1, 3, 4, 6], :vault), forcing([2], :mirror), forcing([5], :well)]
  _ = press(edit state, "5")
  expect state.game.here().kind == :well and state.game.water == 30
}

test "four groups of choices fit along with the thirst warning, or with a message" {
  var state = App.new(199)
  shown = press(edit state, drain_flask_in_199 + "d")
  expect shown.choices() == [
    by_chance([1], [:hall, :closet, :garden, :armory, :well]),
    by_chance([2, 4, 7], [:hall, :closet, :garden, :armory]),
    by_chance([3], [:hall, :closet, :garden, :library, :armory, :kitchen]),
    by_chance([6], [:hall, :closet, :garden, :armory, :mirror]),
  ]
  expect state.game.water == 0
  expect shown.line(23) == "You're too thirsty to go on. Your next step has to reach a Well."
  expect_to_show(shown, state.game)

  refused = press(edit state, "5")
  expect refused.choices() == shown.choices()
  expect refused.line(23) == "You can't forget the room that you're standing in."
}

// She has seven rooms in mind, and has just tried the door to `gap`.
fn expect_true_choices(state: App, shown: Screen, gap: Place) {
  (game, choices, shown_rules) = (state.game, shown.choices(), shown.rules())
  expect choices.flat_map(choice => choice.numbers).sorted()
    == [1, 2, 3, 4, 5, 6, 7].filter(number => number != game.here().number)
  expect choices.all(choice => choice.numbers.is_sorted())
  expect choices.map(choice => choice.numbers[0]).is_sorted()
  for choice in choices {
    expect choices.count(other => other.kinds == choice.kinds) == 1
    for number in choice.numbers {
      expect choice.kinds.has(kind_reached(state, ["{number}"], gap))

      var others = copy game.rooms
      others.retain((_, room) => room.number != number)
      expect choice.kinds == Set.of(shown_rules.possible(others, gap))
      expect choice.is_forced == (shown_rules.forced(others, gap) is not none)
    }
  }
}

// Games in which she's one of four rooms around a gap, which is when her choices differ most.
fn hemming_a_gap(floor: Floor) -> List<Game> {
  List
    .filled_by(2000, seed => staged(floor, seed))
    .flat_map(game => in_each_room(game))
    .filter(game => {
      Side.all.filter_map(side => game.place.next(side)).any(gap => {
        not game.rooms.has(gap)
          and Side.all.all(side => gap.next(side) is some(next) and game.rooms.has(next))
      })
    })
}

test "each choice is listed once, with just what it could give, and she gets one of those" {
  set_time_limit(120s)
  floor = each(Floor.all)
  var seen = Set<Kind>(), group_counts = Set<Int>(), has_longest_line = false
  for game in List.filled_by(games_per_floor, seed => staged(floor, seed)) + hemming_a_gap(floor) {
    for side in Side.all {
      gap = game.place.next(side) else continue
      if game.rooms.size < 7 or game.rooms.has(gap) or not can_open(game, side) { continue }
      var state = playing(game)
      shown = press(edit state, key_for(side))
      expect_true_choices(state, shown, gap)

      // The rest of the screen is whole too.
      expect shown.line(18)
        .starts_with("Your mind is full. Which room will you forget, to go {side.name}?")
      expect shown.line(18).ends_with("1-7, or esc to stay")
      expect shown.line(23) == (guide.thirst_warning(game) else "")
      expect_to_show(shown, state.game)

      group_counts.add(shown.choices().size)
      for choice in shown.choices() {
        if choice.is_forced { seen.add_all(choice.kinds) }
        if choice.numbers.size == 6 and choice.kinds.size == 8 { has_longest_line = true }
      }
    }
  }

  expect_every_recipe(floor, seen)
  expect group_counts == Set.of([1, 2, 3, 4]) and has_longest_line
}

// Some staged games, with her in each of their rooms in turn.
fn games_in_every_room(floor: Floor) -> List<Game> {
  List.filled_by(100, seed => staged(floor, seed)).flat_map(game => in_each_room(game))
}

test "wherever she is, the warning is on the screen before the parcel's room can go" {
  var warnings = 0
  for game in games_in_every_room(each(Floor.all)) {
    room = game.rooms.values().first_where(room => room.item == :parcel) else continue
    if room == game.here() { continue }
    eighth_doors = Side.all.filter(side => {
      game.rooms.size == 7
        and can_open(game, side)
        and game.place.next(side) is some(next)
        and not game.rooms.has(next)
    })

    for key in eighth_doors.map(side => Text(key_for(side))) + ["f"] {
      var state = playing(game)
      shown = press(edit state, "{key}{room.number}")
      expect shown.prompt()[0] == "Your parcel is in that {room.kind.title}! Forget it anyway?"
      expect shown.line(23).starts_with("y forget it and lose the parcel")
      expect_to_show(shown, state.game)
      expect state.game.is_within_reach(:parcel)
      warnings += 1
    }
  }

  expect warnings > 100
}

fn whereabouts(game: Game, item: Item) -> Text {
  match game.rooms.values().first_where(room => room.item == item) {
    some(room) => "You remember it in {room.kind.title} {room.number}."
    none => "It will turn up in a new {if item is :iron_key { "Closet" } else { "Vault" }}."
  }
}

test "a hint is true of the room that she's in" {
  for game in games_in_every_room(each(Floor.all)) {
    var state = playing(game)
    shown = press(edit state, "")
    expect_to_show(shown, game)
    (room, hint) = (game.here(), shown.line(22))
    is_goal = room.kind is :stairs | :throne
    can_go_on = is_goal and room.gate is none and game.hand == :parcel
    is_thirsty = game.water < if game.hand == :parcel { 2 } else { 1 }
    expect hint.contains("too thirsty") == (is_thirsty and not can_go_on)
    if hint.contains("too thirsty") { continue }

    if room.gate is some(key) and game.hand != key {
      expect hint == "The gate needs the {key.title}. {whereabouts(game, key)}"
    } else if can_go_on or room.gate is not none {
      expect hint.contains("Press Enter")
    } else if room.item is some(item) {
      expect hint.starts_with("The {item.title} lies here.")
    } else if not is_goal and not game.is_within_reach(:parcel) {
      expect hint == "The parcel is lost. {whereabouts(game, :parcel)}"
    } else {
      expect hint.contains("Press Enter") == (room.kind is :mirror)
      expect not hint.contains("lost") and not hint.contains("lies here")
    }
  }
}

// Where each of her doors would leave her.
fn after_each_step(game: Game) -> List<Game> {
  Side.all
    .map(side => game_after(playing(game), key_for(side)))
    .filter(next => next.place != game.place)
}

fn has_fatal_step(game: Game) -> Bool { after_each_step(game).any(next => next.ending == :parched) }

// All that Space and Enter can bring about, without her leaving by a door.
fn after_handling(game: Game) -> List<Game> {
  ["", " ", "\r", " \r", "\r ", "\r \r", " \r ", " \r \r"].map(
    keys => game_after(playing(game), keys)
  )
}

fn has_finished_floor(was: Game, now: Game) -> Bool {
  now.floor != was.floor or now.ending == :delivered
}

// This knows nothing of what a step costs or what a gate needs. It finds out by playing on.
fn expect_true_of_thirst(game: Game, said: Str) {
  can_finish = after_handling(game).any(next => has_finished_floor(game, next))
  can_do_without_well = can_finish or after_handling(game).any(ready => {
    after_each_step(ready).any(next => next.ending is none and next.here().kind is not :well)
  })

  // She's warned of a step that would be her last, unless one key finishes the floor.
  is_warned = has_fatal_step(game) and not has_finished_floor(game, game_after(playing(game), "\r"))
  expect said.contains("too thirsty") == is_warned

  // The warning gives her best way out.
  expect said.contains("has to reach a Well") == (is_warned and not can_do_without_well)
  expect said.contains("in this room") == (is_warned and can_finish)
  expect said.contains("Put it down")
    == (is_warned and not can_finish and not has_fatal_step(game_after(playing(game), " ")))
}

test "what she's told of her thirst is what she finds by playing on" {
  (floor, water) = (each(Floor.all), each(0..4))
  for kind in [Kind.hall, :mirror, rules.goal(floor).makes] {
    for game in with_anything_at_hand(floor, kind, water) {
      var state = playing(game)
      expect_true_of_thirst(game, press(edit state, "").line(22))
    }
  }
}

test "on every floor, the screen says so when a step was her last" {
  var last_steps = 0
  for game in games_in_every_room(each(Floor.all)).filter(game => game.water < 2) {
    for side in Side.all.filter(side => can_open(game, side)) {
      var state = playing(game)
      shown = press(edit state, key_for(side))
      says_so = shown.prompt().any(line => line.starts_with("Your flask is dry."))
      expect says_so == (state.game.ending == :parched)
      if says_so { last_steps += 1 }
    }
  }

  expect last_steps > 0
}

test "the bottom line says what a number will do" {
  var state = playing(starting_in(each(Floor.all), :mirror))
  expect press(edit state, "f").line(23).starts_with("1-7 forget that room")
  expect press(edit state, "\x1b\r").line(23).starts_with("1-7 step into that room")
  expect not press(edit state, "\x1b").line(23).contains("1-7")
}

test "a recipe's need is lit when she remembers one" {
  floor = each(Floor.all)
  for seed in 0..20 {
    var state = playing(staged(floor, seed))
    needs = rules.recipes(floor).flat_map(recipe => recipe.needs)
    held = needs.filter(kind => state.game.rooms.any((_, room) => room.kind == kind))
    expect press(edit state, "").lit_needs() == held
  }
}
