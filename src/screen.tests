// Reads the screen back as a player does, so that a test can compare it with the game. It has its
// own figures and symbols, since one that it shared with the drawing code could be wrong in both.
import extra/tui { Style }
import ./app { App }
import ./plan
import ./room { Door, Doors, Item, Kind, Place, Room, Rooms, Side }
import ./view

pub const everywhere = List.filled_by(25, at => Place { x: at % 5, y: at / 5 })

data Cell { char: Char, style: Style }
pub type Screen { rows: List<List<Cell>> }

// Presses these keys, and returns what the screen then shows.
pub fn press(edit state: App, keys: Str) -> Screen {
  rows = view.frame_after(edit state, keys).runs().map(runs => {
    runs.flat_map(run => run.text.char_list().map(char => Cell { char, style: run.style }))
  })

  Screen { rows }
}

pub fn Screen.text_at(self, column: Int, row: Int, width: Int) -> Text {
  var text = ""
  for at in column..column + width { text.push_char(@rows[row].get(at)?.char else ' ') }
  text
}

pub fn Screen.line(self, row: Int) -> Text { @text_at(0, row, 80).trim() }

// The lines between the list of rooms and the message, which have the doors or a question.
pub fn Screen.prompt(self) -> List<Text> {
  List.filled_by(4, at => @line(18 + at)).filter(line => not line.is_empty())
}

pub fn kind_named(title: Str) -> Kind {
  Kind.from_name(title.trim().lower_ascii()) else panic("no kind is called {title}")
}

// The column and row of the corner to a place's north-west.
fn corner(place: Place) -> (Int, Int) { (9 * place.x, 1 + 3 * place.y) }

// The two lines inside a place's walls.
fn Screen.inside(self, place: Place) -> (Text, Text) {
  (left, top) = corner(place)
  (@text_at(left + 1, top + 1, 8), @text_at(left + 1, top + 2, 8))
}

pub fn Screen.door(self, place: Place, side: Side) -> Door {
  (left, top) = corner(place)
  symbols = match side {
    :north => @text_at(left + 1, top, 8)
    :south => @text_at(left + 1, top + 3, 8)
    :west => @text_at(left, top + 1, 1) + @text_at(left, top + 2, 1)
    :east => @text_at(left + 9, top + 1, 1) + @text_at(left + 9, top + 2, 1)
  }

  match symbols {
    "────────" | "││" => :wall
    "─╴    ╶─" | "  " => :open
    "─╴╪╪╪╪╶─" | "╫╫" => :locked
    else => panic("this is neither a wall nor a door: {symbols}")
  }
}

fn Screen.room(self, place: Place) -> Room? {
  (title, details) = @inside(place)
  if details.is_blank() and title.is_blank() { return none }
  if details.trim() == "forced" { return none }

  // A gate has the colors of its key.
  (left, top) = corner(place)
  gate = Item.all.first_where(key => {
    details[1] == '#' and plan.item_style(key) == @rows[top + 2][left + 2].style
  })

  item: Item? = match details[5..] {
    "   " => none
    "[P]" => :parcel
    "[i]" => :iron_key
    "[g]" => :gold_key
    else => panic("this isn't an item: {details}")
  }

  doors = Doors {
    north: @door(place, :north),
    east: @door(place, :east),
    south: @door(place, :south),
    west: @door(place, :west),
  }

  number = details[..1].to_int() else panic("this room has no number: {details}")
  Room { number, kind: kind_named(title), doors, item, gate }
}

pub fn Screen.rooms(self) -> Rooms {
  Map.of_pairs(everywhere.filter_map(place => @room(place).map(room => (place, room))))
}

pub fn Screen.couriers(self) -> List<Place> {
  everywhere.filter(place => @inside(place).1.contains("@"))
}
