import ./helpers { a_bit_of_everything, at, drawn, scattered }

// The size of each room, in the order of their numbers.
fn sizes(plan: Str) -> List<Int> { find(drawn(plan)).map(room => room.cells.size) }

test "solid rock and a bare passage have no rooms" {
  expect sizes("") == []
  expect sizes("......") == []
}

test "a door, a gap or a passage parts two rooms" {
  expect sizes("..+.../..#...") == [4, 6]
  expect sizes("....../..#...") == [4, 6]
  expect sizes("........./..####...") == [4, 6]
}

test "rooms that touch at a corner are two rooms" { expect sizes("../../##.../##...") == [4, 6] }

test "rooms are numbered from the top, and then from the left" {
  expect sizes("###.../..#.../..####") == [6, 4]
}

test "water and things on the floor are part of a room" { expect sizes("<~=/g^$") == [6] }

test "an alcove is part of its room, and a long dead end isn't" {
  expect sizes("...../..") == [7]
  expect sizes("....../..") == [4]
}

test "a closet is a room, and the gap between two doors isn't" {
  expect sizes("..S$/..") == [4, 1]
  expect sizes("..+.+../..###..") == [4, 4]
}

test "pillars don't split a hall" { expect sizes("......./.#.#.#./.......") == [18] }

test "each room is one piece of ground, and shares none of it" (seed: Int) {
  dungeon = scattered(seed, 10, a_bit_of_everything)
  var taken = Set<Cell>()
  for room in find(dungeon) {
    expect sheet.flood([room.cells.key_at(0)], cell => room.cells.has(cell)).same_as(room.cells)
    for cell in room.cells {
      expect dungeon.at(cell) != :rock and not dungeon.at(cell).is_door()
      expect taken.add(cell)
    }
  }
}

test "an alcove adds nothing to a room's width" {
  expect find(drawn("....+../../..")).map(room => (room.across, room.down)) == [(2, 3), (2, 1)]
}

test "numbers run on from one level to the next, and no room is on two" {
  found = find(drawn("#/..#../..#.. over # over ../.."))
  expect found.map(room => (room.number, room.level, room.cells.key_at(0)))
    == [(1, 0, at("B1")), (2, 0, at("B4")), (3, 2, at("A1", on: 3))]
}
