import ../helpers { a_bit_of_everything, at, drawn, scattered }

test "a false door looks like a real one to the players, until they open it" {
  (fake, real) = (drawn("<.+#/..##"), drawn("<.+./..##"))
  var party = Party {}
  expect players_map(fake, party, 0) == players_map(real, party, 0)
  back_wall = "M120 0v40"
  expect full_map(fake, party, 0).walls.contains(back_wall)
  expect floor_plan(fake, party, 0).walls.contains(back_wall)
  expect party.step(fake, at("A2")) and party.step(fake, at("A3"))
  expect players_map(fake, party, 0).walls.contains(back_wall)
}

test "what's behind a shut door that's been seen from one side isn't on the players' map" (
  seed: Int,
  turns: [u8; 12],
) {
  dungeon = scattered(seed, 6, a_bit_of_everything + List.filled(12, Tile.door) + [:entrance])
  var party = wander(dungeon, turns)
  party.search(dungeon)
  seen = party.seen(dungeon)
  for door in seen {
    if not dungeon.at(door).is_door() or party.trodden.has(door) { continue }
    [front] = door.neighbors().filter(cell => seen.has(cell)) else continue
    behind = door.moved(door.x - front.x, door.y - front.y)
    if behind.neighbors().count(cell => seen.has(cell)) > 1 { continue }
    var other = copy dungeon
    other.paint(behind, if dungeon.at(behind) == :rock { :floor } else { :rock })

    // The lamp may reach that square by a line that misses the door.
    if not party.seen(other).same_as(seen) { continue }
    expect players_map(other, party, 0) == players_map(dungeon, party, 0)
  }
}

test "a false door that's just past an open one isn't given away either" {
  var party = Party {}
  expect party.step(drawn("<++"), at("A2"))
  expect players_map(drawn("<++"), party, 0) == players_map(drawn("<++."), party, 0)
}

test "a double door keeps the walls at its sides, shut or half open" {
  dungeon = drawn("<+./.+.")
  var party = Party {}
  for label in ["B1", "B2"] {
    expect party.step(dungeon, at(label))
    map = players_map(dungeon, party, 0)
    expect map.walls.contains("M40 0h40") and map.walls.contains("M40 80h40")
    expect map.marks.count(mark => mark.is_turned) == 2
  }
}
