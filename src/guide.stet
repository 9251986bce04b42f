// Tells the player what the palace will do: the neighbor rules, and what's behind each door.
import extra/term_ui as ui
import extra/tui { Run, Style }
import ./builder
import ./game { Game }
import ./plan
import ./room { Item, Kind, Place, Side }
import ./rules { Chance, Outlook, Recipe }
import ./styles { alarm, bold, faint, notice }

// No other row is sure to have room for the warning that a save has failed.
pub fn heading(title: Str, style: Style, is_saved: Bool) {
  ui.row(() => {
    ui.label(title, style: style)
    ui.spacer()
    if not is_saved { ui.label("NOT SAVED", style: alarm) }
  })
}

pub fn rules_panel(game: Game, is_saved: Bool) {
  heading("NEIGHBOR RULES", bold, is_saved)
  ui.label("Never side by side:")
  ui.label(" two of a kind, except Halls")
  for (one, other) in rules.feuds { ui.label(" {one.title} and {other.title}") }
  ui.label("Forced in a gap that touches:")
  for recipe in rules.recipes(game.floor) {
    ui.styled_text(recipe_runs(game, recipe), wraps: false)
  }

  ui.label("The topmost that fits wins.", style: faint)
  ui.label("* appears in no other way.", style: faint)
  ui.text("Else it's chance, which favors kinds that you don't remember.", style: faint)
}

// The kinds that she remembers are lit in their colors.
fn recipe_runs(game: Game, recipe: Recipe) -> List<Run> {
  var runs = List<Run>()
  for index, kind in recipe.needs {
    is_held = game.rooms.any((_, room) => room.kind == kind)
    runs.push(Run { text: if index == 0 { " " } else { "+" } })
    runs.push(Run {
      text: kind.title,
      style: if is_held { plan.kind_style(kind) } else { Style {} },
    })
  }

  mark = if rules.comes_by_chance(recipe.makes) { "" } else { "*" }
  style = if recipe == rules.goal(game.floor) { notice } else { bold }
  runs + [Run { text: " → " }, Run { text: "{recipe.makes.title}{mark}", style }]
}

// Writes a line for each door of the room that she's in.
pub fn door_lines(game: Game) {
  for side in Side.all {
    door = game.here().doors.on(side)
    if door is :wall { continue }
    next = game.place.next(side) else panic("a door leads out of the palace")
    var runs: List<Run> = [Run { text: " {side.arrow} ", style: bold }]
    if door is :locked { runs.push(Run { text: "Locked ", style: alarm }) }
    ui.styled_text(runs + [behind_door(game, next)], wraps: false)
  }
}

fn behind_door(game: Game, place: Place) -> Run {
  match (game.rooms.get(place)?.kind, rules.forced_kind(game.rooms, game.floor, place)) {
    (some(kind), some(forced)) if forced != kind => {
      Run { text: "{kind.title}, as you remember it. Forget it to get the {forced.title}." }
    }
    (some(kind), _) => Run { text: "{kind.title}, as you remember it", style: faint }
    (none, some(forced)) => Run { text: "{forced.title}, forced by its neighbors", style: notice }
    (none, none) => Run { text: odds_text(rules.chances(game.rooms, game.floor, place)) }
  }
}

// Kinds that are equally likely share one figure, so that the line fits on the screen.
fn odds_text(chances: [Chance]) -> Text {
  total = chances.sum(chance => chance.weight)
  var groups = List<Text>()
  for weight, group in chances
      .sorted_by(chance => -chance.weight)
      .group_by(chance => chance.weight) {
    names = group.map(chance => Text(chance.kind.title)).join("/")
    groups.push("{names} {(weight * 100 + total / 2) / total}%")
  }

  groups.join("  ")
}

// Says what would be behind this door for each room that she could forget. Only the gap's three
// other neighbors can make a difference, so this takes four lines at most.
pub fn choice_lines(game: Game, side: Side) {
  gap = game.place.next(side) else panic("a door leads out of the palace")
  choices = game.rooms.keys()
    .filter(place => place != game.place)
    .sorted_by(place => game.rooms[place].number)
  groups = choices.group_by(place => game.outlook(gap, forgotten: place))
  most = groups.values().map(places => places.size).max() else panic("she has nothing to forget")
  for outlook, places in groups {
    numbers = places.map(place => " {game.rooms[place].number}").join("").pad_end(2 * most)
    ui.styled_text([Run { text: "{numbers} → ", style: bold }, outlook_run(outlook)], wraps: false)
  }
}

fn outlook_run(outlook: Outlook) -> Run {
  titles = outlook.kinds.map(kind => Text(kind.title)).join(", ")
  if outlook.is_forced { return Run { text: "{titles}, forced", style: notice } }
  (others, some(last)) = titles.cut_last(',') else return Run { text: titles }
  Run { text: "{others} or{last}" }
}

// If she can't pay for a step, says what her best way out is.
pub fn thirst_warning(game: Game) -> Str? {
  if game.water >= game.step_cost() { return none }
  if can_finish_floor_here(game) {
    // If Enter is all that it takes, the room's hint says so.
    if game.hand == :parcel and game.here().gate is none { return none }
    return "You're too thirsty to wander, but all that you need is in this room."
  }

  if game.water == 0 {
    return "You're too thirsty to go on. Your next step has to reach a Well."
  }

  "You're too thirsty to carry the parcel. Put it down, or step to a Well."
}

// Handling things and opening a gate cost no water, so what lies here is as good as in her hand.
fn can_finish_floor_here(game: Game) -> Bool {
  room = game.here()
  at_hand = [game.hand, room.item]
  room.kind is :stairs | :throne
    and at_hand.has(:parcel)
    and (room.gate is none or at_hand.has(room.gate))
}

// Says what there is to do in the room that she's in.
pub fn room_hint(game: Game) -> Text {
  room = game.here()
  if room.gate is some(key) {
    if game.hand == key { return "Press Enter to open the gate with the {key.title}." }
    return "The gate needs the {key.title}. {where_to_find(game, key)}"
  }

  match (room.kind, game.hand, room.item) {
    (:stairs, some(:parcel), _) => "Press Enter to climb. This floor will fade behind you."
    (:throne, some(:parcel), _) =>
      "The Queen holds out her hands. Press Enter to deliver the parcel."
    (_, none, some(item)) => "The {item.title} lies here. Space picks it up."
    (_, some(held), some(item)) =>
      "The {item.title} lies here. Space trades the {held.title} for it."
    (:stairs | :throne, _, _) => "Keep this room in mind, and bring the parcel here."
    _ if game.can_bring_back_parcel() =>
      "The parcel is lost. Press u to remember its room, or build a new Vault."
    _ if not game.is_within_reach(:parcel) => "The parcel is lost. {where_to_find(game, :parcel)}"
    (kind, _, _) => scenery(kind)
  }
}

fn where_to_find(game: Game, item: Item) -> Text {
  for _, room in game.rooms {
    if room.item == item { return "You remember it in {room.kind.title} {room.number}." }
  }

  "It will turn up in a new {builder.hiding_place(item).title}."
}

table scenery(kind: Kind) -> Str {
  :hall              => "Your footsteps come back a little late. Halls have plenty of doors."
  :closet            => "Brooms, mostly. A dead end is well worth forgetting."
  :garden            => "Pear trees grow up through the parquet."
  :library           => "Every book here is one that you once meant to finish."
  :armory            => "A row of helmets turns to watch you pass."
  :kitchen           => "The soup has been nearly ready for a hundred years."
  :well              => "You fill your flask. It's a good room to remember."
  :mirror            => "The glass shows every room that you remember. Press Enter to step into one."
  :chapel            => "Seven candles. Whenever an eighth is lit, one goes out."
  :gallery           => "The paintings are all of rooms that you've forgotten."
  :vault             => "Whatever the palace mislays ends up on these shelves."
  :stairs or :throne => "This is the room that you came for."
}
