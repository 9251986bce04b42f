// Reads the screen back as a player does, so that a test can compare it with the game. It has its
// own figures and symbols, since one that it shared with the drawing code could be wrong in both.
import extra/tui { Frame, Style }
import /src/plan
import /src/room { Door, Doors, Item, Kind, Place, Room, Rooms, Side }

pub const everywhere = List.filled_by(25, at => Place { x: at % 5, y: at / 5 })

data Cell { char: Char, style: Style }
pub type Screen { pub readonly text: Text, rows: List<List<Cell>> }

pub fn Screen.new(frame: Frame) -> Screen {
  rows = frame.runs().map(runs => {
    runs.flat_map(run => run.text.char_list().map(char => Cell { char, style: run.style }))
  })

  Screen { text: frame.text(), rows }
}

pub fn Screen.contains(self, words: Str) -> Bool { @text.contains(words) }

pub fn Screen.text_at(self, column: Int, row: Int, width: Int) -> Text {
  var text = ""
  for at in column..column + width { text.push_char(@rows[row].get(at)?.char else ' ') }
  text
}

pub fn Screen.line(self, row: Int) -> Text { @text_at(0, row, 80).trim() }

// The lines between the list of rooms and the message, which have the doors or a question.
pub fn Screen.prompt(self) -> List<Text> {
  List.filled_by(4, at => @line(18 + at)).filter(line => not line.is_empty())
}

// One line under "Your mind is full": forgetting any of these rooms gives one of these kinds.
pub data Listed { numbers: List<Int>, kinds: Set<Kind>, is_forced: Bool = false }

// Reads lines such as "1 3 → Stairs, forced" and "2 → Hall, Closet or Well".
pub fn Screen.choices(self) -> List<Listed> {
  List.filled_by(4, at => @line(19 + at)).filter_map(line => {
    (numbers, some(outcome)) = line.cut_text(" → ") else return none
    titles = outcome.trim_suffix(", forced").replace(" or ", ", ")
    Listed {
      numbers: numbers.words().map(word => word.to_int() else panic("not a number: {line}")),
      kinds: Set.of(titles.split(',').map(title => kind_named(title))),
      is_forced: outcome.ends_with(", forced"),
    }
  })
}

pub fn kind_named(title: Str) -> Kind {
  Kind.from_name(title.trim().lower_ascii()) else panic("no kind is called {title}")
}

// The column and row of the corner to a place's north-west.
fn corner(place: Place) -> (Int, Int) { (9 * place.x, 1 + 3 * place.y) }

// The two lines inside a place's walls.
fn Screen.inside(self, place: Place) -> (Text, Text) {
  (left, top) = corner(place)
  (@text_at(left + 1, top + 1, 8), @text_at(left + 1, top + 2, 8))
}

pub fn Screen.door(self, place: Place, side: Side) -> Door {
  (left, top) = corner(place)
  symbols = match side {
    :north => @text_at(left + 1, top, 8)
    :south => @text_at(left + 1, top + 3, 8)
    :west => @text_at(left, top + 1, 1) + @text_at(left, top + 2, 1)
    :east => @text_at(left + 9, top + 1, 1) + @text_at(left + 9, top + 2, 1)
  }

  match symbols {
    "────────" | "││" => :wall
    "─╴    ╶─" | "  " => :open
    "─╴╪╪╪╪╶─" | "╫╫" => :locked
    else => panic("this is neither a wall nor a door: {symbols}")
  }
}

fn Screen.room(self, place: Place) -> Room? {
  (title, details) = @inside(place)
  if details.is_blank() and title.is_blank() { return none }
  if details.trim() == "forced" { return none }

  // A gate has the colors of its key.
  (left, top) = corner(place)
  gate = Item.all.first_where(key => {
    details[1] == '#' and plan.item_style(key) == @rows[top + 2][left + 2].style
  })

  item: Item? = match details[5..] {
    "   " => none
    "[P]" => :parcel
    "[i]" => :iron_key
    "[g]" => :gold_key
    else => panic("this isn't an item: {details}")
  }

  doors = Doors {
    north: @door(place, :north),
    east: @door(place, :east),
    south: @door(place, :south),
    west: @door(place, :west),
  }

  number = details[..1].to_int() else panic("this room has no number: {details}")
  Room { number, kind: kind_named(title), doors, item, gate }
}

pub fn Screen.rooms(self) -> Rooms {
  Map.of_pairs(everywhere.filter_map(place => @room(place).map(room => (place, room))))
}

pub fn Screen.couriers(self) -> List<Place> {
  everywhere.filter(place => @inside(place).1.contains("@"))
}

// The kind that the plan says a gap is forced to be.
pub fn Screen.forecast(self, place: Place) -> Kind? {
  (title, details) = @inside(place)
  if details.trim() == "forced" { kind_named(title) } else { none }
}

data ShownRecipe { needs: List<Kind>, makes: Kind, is_starred: Bool }
pub type ShownRules { recipes: List<ShownRecipe> = [], feuds: List<(Kind, Kind)> = [] }

pub fn Screen.rules(self) -> ShownRules {
  var rules = ShownRules {}
  for row in 1..17 {
    line = @text_at(47, row, 33).trim()
    if line.cut_text(" and ") is (one, some(other)) {
      rules.feuds.push((kind_named(one), kind_named(other)))
    } else if line.cut_text(" → ") is (needs, some(makes)) {
      rules.recipes.push(ShownRecipe {
        needs: needs.split('+').map(title => kind_named(title)),
        makes: kind_named(makes.trim_suffix("*")),
        is_starred: makes.ends_with("*"),
      })
    }
  }

  rules
}

// The kinds that the rules show in their own colors, from the top down.
pub fn Screen.lit_needs(self) -> List<Kind> {
  var lit = List<Kind>()
  for row in 1..17 {
    for column in 47..@rows[row].size {
      for kind in Kind.all {
        is_lit = @rows[row][column].style == plan.kind_style(kind)
        if is_lit and @text_at(column, row, kind.title.size) == kind.title { lit.push(kind) }
      }
    }
  }

  lit
}

pub fn kinds_around(rooms: Rooms, gap: Place) -> List<Kind> {
  rooms.filter_map((place, room) => {
    if (place.x - gap.x).abs() + (place.y - gap.y).abs() == 1 { room.kind } else { none }
  })
}

pub fn ShownRules.permits(self, around: [Kind], kind: Kind) -> Bool {
  around.all(other => {
    (other != kind or kind is :hall)
      and not @feuds.has((kind, other))
      and not @feuds.has((other, kind))
  })
}

// What a player would work out from the rules on the screen.
pub fn ShownRules.forced(self, rooms: Rooms, gap: Place) -> Kind? {
  around = kinds_around(rooms, gap)
  @recipes.first_where(recipe => {
    recipe.needs.all(need => around.has(need)) and @permits(around, recipe.makes)
  })?.makes
}

pub fn ShownRules.possible(self, rooms: Rooms, gap: Place) -> List<Kind> {
  if @forced(rooms, gap) is some(kind) { return [kind] }
  Kind.all.filter(kind => {
    kind is not :stairs | :throne
      and not @recipes.any(recipe => recipe.makes == kind and recipe.is_starred)
      and @permits(kinds_around(rooms, gap), kind)
  })
}

// Reads a line such as "Garden/Library 25%  Hall 50%".
pub fn odds_in(line: Str) -> Map<Kind, Int> {
  var odds = Map<Kind, Int>()
  for group in line.split_text("  ") {
    (titles, some(figure)) = group.cut(' ') else panic("these aren't odds: {line}")
    percent = figure.strip_suffix("%")?.to_int() else panic("these aren't odds: {line}")
    for title in titles.split('/') { odds[kind_named(title)] = percent }
  }

  odds
}
