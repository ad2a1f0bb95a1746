// Why a party sees the same cells in the disguised dungeon as in the real one.
part of drawing

proof fn disguise_keeps_the_view(dungeon: Dungeon, disguised: Dungeon, party: Party) {
  require disguised.level_count() == dungeon.level_count()
  require every cell: Cell {
    disguised.at(cell)
      == if party.found.has(cell) { dungeon.at(cell) } else { secrets.cover_for(dungeon.at(cell)) }
  }

  claim party.place(disguised) == party.place(dungeon)
  claim every cell: Cell { party.sees(disguised, cell) == party.sees(dungeon, cell) }

  same_tiles_are_found(disguised, dungeon, :entrance)

  if party.place(dungeon) is some(place) {
    spec a = party.outlook_from(dungeon, place)
    spec b = party.outlook_from(disguised, place)
    prove every cell: Cell { a.stops_light(cell) == b.stops_light(cell) }
    prove every cell: Cell { a.is_lit(cell) == b.is_lit(cell) }
  }
}

proof fn disguise_keeps_back_walls(
  dungeon: Dungeon,
  disguised: Dungeon,
  party: Party,
  seen: Set<Cell>,
  wall: Wall,
) {
  require every cell: Cell {
    disguised.at(cell) == seeming_tile(dungeon, party.found, cell)
  }

  require every cell: Cell { seen.has(cell) == party.has_seen(dungeon, cell) }
  claim is_back_wall(disguised, seen, party.trodden, wall)
    == is_behind_shut_door(dungeon, party, wall)
}
