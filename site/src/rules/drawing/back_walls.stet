// The walls that the players' map leaves out, because they're behind shut doors.
part of drawing

fn without_back_walls(
  ground: [Square],
  dungeon: Dungeon,
  seen: Set<Cell>,
  trodden: Set<Cell>,
) -> List<Square> {
  claim result.size == ground.size
  claim every i, square in result {
    square.cell == ground[i].cell and square.tile == ground[i].tile and every wall: Wall {
      square.walls.has(wall)
        == (ground[i].walls.has(wall) and not is_back_wall(dungeon, seen, trodden, wall))
    }
  }

  ground.map(square => Square {
    ..square,
    walls: square.walls.filter(wall => not is_back_wall(dungeon, seen, trodden, wall)),
  })
}

// A shut door hides the wall behind it, or the players could tell a false one.
fn is_back_wall(dungeon: Dungeon, seen: Set<Cell>, trodden: Set<Cell>, wall: Wall) -> Bool {
  (door, front) = (wall.open, wall.opposite())
  if not dungeon.at(door).is_door() or trodden.has(door) or not seen.has(front) { return false }
  if dungeon.at(front).is_ground() { return true }

  // Ground comes first, since the open half of a double door isn't in front of the other half.
  has_ground = door.neighbors().any(cell => seen.has(cell) and dungeon.at(cell).is_ground())
  not has_ground and dungeon.at(front).is_door() and trodden.has(front)
}

// Whether it's the wall of a shut door, opposite ground that the party has seen. An open doorway
// counts as that ground if the party has seen no other beside the door.
spec fn is_behind_shut_door(dungeon: Dungeon, party: Party, wall: Wall) -> Bool {
  door = wall.open
  has_ground = any cell: Cell {
    share_a_side(door, cell) and is_seen_ground(dungeon, party, cell)
  }

  seeming_tile(dungeon, party.found, door).is_door()
    and not party.trodden.has(door)
    and any front: Cell {
      front.level == door.level
        and front.x + wall.rock.x == 2 * door.x
        and front.y + wall.rock.y == 2 * door.y
        and (is_seen_ground(dungeon, party, front)
          or (not has_ground and is_seen_doorway(dungeon, party, front)))
    }
}

spec fn is_seen_ground(dungeon: Dungeon, party: Party, cell: Cell) -> Bool {
  party.has_seen(dungeon, cell) and dungeon.at(cell).is_ground()
}

spec fn is_seen_doorway(dungeon: Dungeon, party: Party, cell: Cell) -> Bool {
  party.has_seen(dungeon, cell)
    and seeming_tile(dungeon, party.found, cell).is_door()
    and party.trodden.has(cell)
}
