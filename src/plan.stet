// Draws the floor plan. Neighbors share a wall, so the plan is a lattice of corners and walls, with
// a room or a gap in each cell.
import extra/tui { Color, Frame, Style }
import ./room { Door, Floor, Item, Kind, Place, Room, Rooms, Side, floor_size, opposite }
import ./rules
import ./styles { alarm, faint, notice }

// A cell's size includes the walls to its north and west.
const cell_width = 9
const cell_height = 3
const inner_width = cell_width - 1

pub const width = floor_size * cell_width + 1
pub const height = floor_size * cell_height + 1

table floor_color(kind: Kind) -> u8 {
  :hall    => 239
  :closet  => 236
  :garden  => 22
  :library => 94
  :armory  => 60
  :kitchen => 88
  :well    => 25
  :mirror  => 30
  :chapel  => 54
  :gallery => 89
  :vault   => 58
  :stairs  => 130
  :throne  => 127
}

// A kind of room has the same colors wherever it's named.
pub fn kind_style(kind: Kind) -> Style {
  Style { color: :numbered(231), background: :numbered(floor_color(kind)) }
}

pub table item_glyph(item: Item) -> Str {
  :parcel   => "[P]"
  :iron_key => "[i]"
  :gold_key => "[g]"
}

pub table item_style(item: Item) -> Style {
  :parcel   => Style { color: :numbered(16), background: :numbered(216), bold: true }
  :iron_key => Style { color: :numbered(16), background: :numbered(252), bold: true }
  :gold_key => Style { color: :numbered(16), background: :numbered(220), bold: true }
}

pub fn draw(edit frame: Frame, rooms: Rooms, floor: Floor, courier: Place) {
  for y in 0..=floor_size {
    for x in 0..=floor_size { draw_corner(edit frame, rooms, x, y) }
  }

  for y in 0..floor_size {
    for x in 0..floor_size { draw_forecast(edit frame, rooms, floor, Place { x, y }) }
  }

  for place, room in rooms {
    draw_room(edit frame, place, room, has_courier: place == courier)
    for side in Side.all { draw_wall(edit frame, place, side, room.doors.on(side)) }
  }
}

// Names the room that a gap is forced to become.
fn draw_forecast(edit frame: Frame, rooms: Rooms, floor: Floor, place: Place) {
  if rooms.has(place) { return }
  kind = rules.forced_kind(rooms, floor, place) else return
  (left, top) = inner_corner(place)
  style = if kind == rules.goal(floor).makes { notice } else { Style { italic: true } }
  frame.put(left, top, centered(kind.title), style)
  frame.put(left, top + 1, centered("forced"), faint)
}

fn inner_corner(place: Place) -> (Int, Int) {
  (place.x * cell_width + 1, place.y * cell_height + 1)
}

fn draw_room(edit frame: Frame, place: Place, room: Room, has_courier: Bool) {
  (left, top) = inner_corner(place)
  style = kind_style(room.kind)
  frame.put(left, top, centered(room.kind.title), style)
  frame.put(left, top + 1, "{room.number}".pad_end(inner_width), Style { ..style, bold: true })
  if room.gate is some(key) { frame.put(left + 1, top + 1, "#", item_style(key)) }
  if room.item is some(item) {
    frame.put(left + 5, top + 1, item_glyph(item), item_style(item))
  }

  if has_courier {
    courier = Style { color: :numbered(16), background: :numbered(226), bold: true }
    frame.put(left + 2, top + 1, " @ ", courier)
  }
}

fn centered(text: Str) -> Text {
  (" ".repeat((inner_width - text.char_count()) / 2) + text).pad_end(inner_width)
}

table level_wall(door: Door) -> Str {
  :wall   => "────────"
  :open   => "─╴    ╶─"
  :locked => "─╴╪╪╪╪╶─"
}

table upright_wall(door: Door) -> [Str; 2] {
  :wall   => ["│", "│"]
  :open   => [" ", " "]
  :locked => ["╫", "╫"]
}

fn draw_wall(edit frame: Frame, place: Place, side: Side, door: Door) {
  left = (place.x + max(side.dx, 0)) * cell_width
  top = (place.y + max(side.dy, 0)) * cell_height
  style = if door is :locked { alarm } else { Style {} }
  match side {
    :north | :south => frame.put(left + 1, top, level_wall(door), style)
    :east | :west => for row, glyph in upright_wall(door) {
      frame.put(left, top + 1 + row, glyph, style)
    }
  }
}

// The parameters say which of the four cells around a corner hold rooms.
table corner_glyph(north_west: Bool, north_east: Bool, south_west: Bool, south_east: Bool) -> Str? {
  false | false | false | false => none
  true  | false | false | false => "┘"
  false | true  | false | false => "└"
  false | false | true  | false => "┐"
  false | false | false | true  => "┌"
  true  | true  | false | false => "┴"
  false | false | true  | true  => "┬"
  true  | false | true  | false => "┤"
  false | true  | false | true  => "├"
  _     | _     | _     | _     => "┼"
}

// Draws the corner to the north-west of the cell at x and y, which may be just outside the palace.
fn draw_corner(edit frame: Frame, rooms: Rooms, x: Int, y: Int) {
  glyph = corner_glyph(
    has_room(rooms, x - 1, y - 1),
    has_room(rooms, x, y - 1),
    has_room(rooms, x - 1, y),
    has_room(rooms, x, y),
  )
  style = if glyph is none { faint } else { Style {} }
  frame.put(x * cell_width, y * cell_height, glyph else "·", style)
}

fn has_room(rooms: Rooms, x: Int, y: Int) -> Bool {
  0 <= x < floor_size and 0 <= y < floor_size and rooms.has(Place { x, y })
}
