import ./room { Doors }

fn drawn(rooms: Rooms, courier: Place) -> List<Text> {
  var frame = Frame.new((width, height))
  draw(edit frame, rooms, :ground, courier)
  frame.text().lines().map(line => Text(line.trim_end()))
}

test "neighbors share a wall, and a door is a hole in it" {
  well_doors = Doors { north: :wall, east: :open, south: :open, west: :wall }
  closet_doors = Doors { north: :wall, east: :wall, south: :wall, west: :open }
  rooms = Map.of_pairs([
    (Place { x: 0, y: 0 }, Room { number: 1, kind: :well, doors: well_doors }),
    (Place { x: 1, y: 0 }, Room { number: 2, kind: :closet, doors: closet_doors }),
  ])

  expect drawn(rooms, Place { x: 1, y: 0 })[..4] == [
    "┌────────┬────────┐        ·        ·        ·",
    "│  Well    Closet │",
    "│1        2  @    │",
    "└─╴    ╶─┴────────┘        ·        ·        ·",
  ]
}

test "a gap that's forced says what it will be" {
  doors = Doors { north: :wall, east: :wall, south: :open, west: :wall }
  rooms = Map.of_pairs([
    (Place { x: 0, y: 0 }, Room { number: 1, kind: :library, doors }),
    (Place { x: 2, y: 0 }, Room { number: 2, kind: :kitchen, doors }),
  ])

  expect drawn(rooms, Place { x: 0, y: 0 })[1..3]
    == ["│Library │ Stairs │Kitchen │", "│1  @    │ forced │2       │"]
}
