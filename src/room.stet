// The palace's geometry, and what a room is made of.

// Each floor is a square grid with this many places along a side.
pub const floor_size = 5

// How many rooms the courier can hold in mind.
pub const memory_size = 7

pub type Floor = ground | middle | top

pub table floor_above(floor: Floor) -> Floor? {
  :ground => :middle
  :middle => :top
  :top    => none
}

pub table Side | dx: Int | dy: Int | arrow: Str {
  north        | 0       | -1      | "↑"
  east         | 1       | 0       | "→"
  south        | 0       | 1       | "↓"
  west         | -1      | 0       | "←"
}

pub table opposite(side: Side) -> Side {
  :north => :south
  :east  => :west
  :south => :north
  :west  => :east
}

pub type Coordinate = Int where 0 <= it < floor_size
pub data Place { x: Coordinate, y: Coordinate }

// Returns none at the palace's outer wall.
pub fn Place.next(self, side: Side) -> Place? {
  claim result == match side {
    :north => if @y == 0 { none } else { some(Place { x: @x, y: @y - 1 }) }
    :east => if @x == 4 { none } else { some(Place { x: @x + 1, y: @y }) }
    :south => if @y == 4 { none } else { some(Place { x: @x, y: @y + 1 }) }
    :west => if @x == 0 { none } else { some(Place { x: @x - 1, y: @y }) }
  }

  Place { x: try Coordinate.of(@x + side.dx), y: try Coordinate.of(@y + side.dy) }
}

// Other claims use `opposite` and `Doors.on`, so a slip in either would change those claims too.
pub proof fn opposite_leads_back(place: Place, side: Side) {
  claim if place.next(side) is some(next) { next.next(opposite(side)) == some(place) }
}

pub proof fn each_side_has_its_own_door(doors: Doors) {
  claim doors.on(:north) == doors.north and doors.on(:east) == doors.east
  claim doors.on(:south) == doors.south and doors.on(:west) == doors.west
}

pub type Door = wall | open | locked

pub data Doors { north: Door, east: Door, south: Door, west: Door }

pub fn Doors.on(self, side: Side) -> Door {
  match side {
    :north => @north
    :east => @east
    :south => @south
    :west => @west
  }
}

pub fn Doors.set(edit self, side: Side, door: Door) {
  match side {
    :north => @north = door
    :east => @east = door
    :south => @south = door
    :west => @west = door
  }
}

pub table Kind | title: Str {
  hall         | "Hall"
  closet       | "Closet"
  garden       | "Garden"
  library      | "Library"
  armory       | "Armory"
  kitchen      | "Kitchen"
  well         | "Well"
  mirror       | "Mirror"
  chapel       | "Chapel"
  gallery      | "Gallery"
  vault        | "Vault"
  stairs       | "Stairs"
  throne       | "Throne"
}

// There's at most one of each. `sips` is what a step costs while she carries it.
pub table Item | title: Str | sips: Size {
  parcel       | "parcel"   | 2
  iron_key     | "iron key" | 1
  gold_key     | "gold key" | 1
}

// The key that the player presses to name a room. It lasts as long as the room does.
pub type RoomNumber = Int where 1 <= it <= memory_size

pub data Room {
  number: RoomNumber,
  kind: Kind,
  doors: Doors,
  item: Item? = none,
  // While a gate bars the stairs or the throne, this is the key that opens it.
  gate: Item? = none,
}

// The rooms that the courier remembers. Any other place is a gap.
pub type Rooms = Map<Place, Room>

test "a step can be taken back" (place: Place, side: Side) {
  if place.next(side) is some(next) { expect next != place and next.next(opposite(side)) == place }
}

expect Place { x: 0, y: 0 }.next(:north) is none
expect Place { x: 4, y: 2 }.next(:east) is none
expect Place { x: 2, y: 2 }.next(:south) == Place { x: 2, y: 3 }
