import ./room { Doors }

fn drawn(rooms: Rooms, courier: Place) -> List<Text> {
  var frame = Frame.new((width, height))
  draw(edit frame, rooms, :ground, courier)
  frame.text().lines().map(line => Text(line.trim_end()))
}

test "neighbors share a wall, and a door is a hole in it" {
  well_doors = Doors { north: :wall, east: :open, south: :open, west: :wall }
  closet_doors = Doors { north: :wall, east: :wall, south: :wall, west: :open }
  rooms = Map.of_pairs([
    (Place { x: 0, y: 0 }, Room { number: 1, kind: :well, doors: well_doors }),
    (Place { x: 1, y: 0 }, Room { number: 2, kind: :closet, doors: closet_doors }),
  ])

  expect drawn(rooms, Place { x: 1, y: 0 })[..4] == [
    "┌────────┬────────┐        ·        ·        ·",
    "│  Well    Closet │",
    "│1        2  @    │",
    "└─╴    ╶─┴────────┘        ·        ·        ·",
  ]
}

test "a gap that's forced says what it will be" {
  doors = Doors { north: :wall, east: :wall, south: :open, west: :wall }
  rooms = Map.of_pairs([
    (Place { x: 0, y: 0 }, Room { number: 1, kind: :library, doors }),
    (Place { x: 2, y: 0 }, Room { number: 2, kind: :kitchen, doors }),
  ])

  expect drawn(rooms, Place { x: 0, y: 0 })[1..3]
    == ["│Library │ Stairs │Kitchen │", "│1  @    │ forced │2       │"]
}

// The walls that meet in a corner's glyph, as u, r, d and l for up, right, down and left.
table arms(glyph: Char) -> Str {
  '·'  => ""
  '└'  => "ur"
  '┘'  => "ul"
  '┌'  => "rd"
  '┐'  => "dl"
  '├'  => "urd"
  '┴'  => "url"
  '┤'  => "udl"
  '┬'  => "rdl"
  '┼'  => "urdl"
  else => "not a corner"
}

test "a corner joins just the walls that meet there" {
  doors = Doors { north: :wall, east: :wall, south: :wall, west: :wall }
  var rooms = Rooms()
  for (x, y) in [(0, 0), (1, 0), (0, 1), (1, 1)] {
    if each(false, true) {
      rooms[Place { x, y }] = Room { number: 1, kind: :hall, doors }
    }
  }

  lines = drawn(rooms, Place { x: 4, y: 4 }).map(line => line.pad_end(width).char_list())
  var walls = ""
  for (arm, column, row) in [("u", 9, 2), ("r", 10, 3), ("d", 9, 4), ("l", 8, 3)] {
    if lines[row][column] != ' ' { walls.add(arm) }
  }

  expect arms(lines[3][9]) == walls
}
