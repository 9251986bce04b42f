// Sets rooms around a gap, for the tests of what they make of it.
import /src/room { Door, Doors, Kind, Place, Room, Rooms, Side }

// The middle of a floor, which has a neighbor on every side.
pub const gap = Place { x: 2, y: 2 }

// These kinds stand around the gap, and are numbered clockwise from its north. Each has `door` on
// every side.
pub fn around_gap(kinds: [Kind], door: Door) -> Rooms {
  doors = Doors { north: door, east: door, south: door, west: door }
  var rooms = Rooms()
  for at, kind in kinds {
    place = gap.next(Side.all[at]) else panic("the gap is in the middle")
    rooms[place] = Room { number: at + 1, kind, doors }
  }

  rooms
}
