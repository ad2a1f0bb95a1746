// The players' map, which has what the party has seen so far.
part of drawing

// The claim ties it to what's proved of `seen_squares`.
pub fn players_map(dungeon: Dungeon, party: Party, level: Int) -> Drawing {
  claim result == ink(seen_squares(dungeon, party, level), party.trodden)

  ink(seen_squares(dungeon, party, level), party.trodden)
}

// The players' map of the party's level, with the cells that are lit now.
pub data Scene { map: Drawing, light: Text, marker: Cell?, range: Int }

pub fn players_scene(dungeon: Dungeon, party: Party) -> Scene {
  spec own_level = party.level(dungeon)
  claim result.map == players_map(dungeon, party, own_level)
  claim result.light
    == ground_path(sheet.cells(own_level).filter(cell => party.sees(dungeon, cell)))
  claim result.marker == party.place(dungeon) and result.range == party.lamp.range

  disguised = disguise(dungeon, party.found)
  proof disguise_keeps_the_view(dungeon, disguised, party)
  (lit, level) = (party.in_view(disguised), party.level(disguised))
  Scene {
    map: players_map(dungeon, party, level),
    light: ground_path(sheet.cells(level).filter(cell => lit.has(cell))),
    marker: party.place(disguised),
    range: party.lamp.range,
  }
}

// The game master can also look at a level that the party isn't on, where nothing is lit.
pub fn masters_scene(dungeon: Dungeon, party: Party, level: Int) -> Scene {
  if level == party.level(dungeon) { return players_scene(dungeon, party) }
  Scene { map: players_map(dungeon, party, level), light: "", marker: none, range: 0 }
}

fn seen_squares(dungeon: Dungeon, party: Party, level: Int) -> List<Square> {
  claim every cell: Cell {
    covers(result, cell)
      == (cell.level == level
        and party.has_seen(dungeon, cell)
        and not seems_solid(dungeon, party.found, cell))
  }

  claim every square in result {
    square.tile == seeming_tile(dungeon, party.found, square.cell) and every wall: Wall {
      square.walls.has(wall)
        == (is_seeming_wall(dungeon, party.found, square.cell, wall)
          and not is_behind_shut_door(dungeon, party, wall))
    }
  }

  disguised = disguise(dungeon, party.found)
  proof disguise_keeps_the_view(dungeon, disguised, party)
  seen = party.seen(disguised)
  prove every wall: Wall {
    is_back_wall(disguised, seen, party.trodden, wall) == is_behind_shut_door(dungeon, party, wall)
  } by {
    disguise_keeps_back_walls(dungeon, disguised, party, seen, wall)
  }

  without_back_walls(
    squares(disguised, open_cells(disguised, sheet.cells(level), seen)),
    disguised,
    seen,
    party.trodden,
  )
}
