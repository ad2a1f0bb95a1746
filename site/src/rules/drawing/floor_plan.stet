// The floor plan that's handed out to the players.
part of drawing

// It has all that's joined to an entrance, by ground or by stairs,
// without a hidden door. It has no keys or treasure, and doesn't say which doors are locked.
pub fn floor_plan(dungeon: Dungeon, party: Party, level: Int) -> Drawing {
  claim result == ink(on_level(plan_squares(dungeon, party.found), level), Set())

  ink(on_level(plan_squares(dungeon, party.found), level), Set())
}

// The frame of every page of the floor plan. It goes round just what's on the plan, since any room
// that it left for the rest would give a secret away.
pub fn plan_frame(dungeon: Dungeon, party: Party) -> Frame {
  spec ground = plan_squares(dungeon, party.found)
  claim every square in ground { result.surrounds(square.cell) }
  claim every other: Frame {
    if not ground.is_empty() and (every square in ground { other.surrounds(square.cell) }) {
      result.is_within(other)
    }
  }

  frames.around(plan_squares(dungeon, party.found).map(square => square.cell))
}

fn on_level(ground: [Square], level: Int) -> List<Square> {
  ground.filter(square => square.cell.level == level)
}

fn plan_squares(dungeon: Dungeon, found: Set<Cell>) -> List<Square> {
  // It has all the entrances, and whatever can be seen to lead on from them.
  claim every cell: Cell {
    if dungeon.at(cell) == :entrance { covers(result, cell) }
  }

  claim every square in result {
    every cell: Cell {
      if share_a_side(square.cell, cell) {
        covers(result, cell) != seems_solid(dungeon, found, cell)
      }
    }
  }

  claim every square in result {
    every cell: Cell {
      if are_joined(dungeon, square.cell, cell) { covers(result, cell) }
    }
  }

  // It has no secret room or level.
  claim every area: Set<Cell> {
    if seems_walled_in(dungeon, found, area)
        and has_both_ends(dungeon, area)
        and has_all_entrances(dungeon, area) {
      every square in result { area.has(square.cell) }
    }
  }

  claim every square in result {
    square.tile == unfurnished(seeming_tile(dungeon, found, square.cell))
      and square.has_seeming_walls(dungeon, found)
  }

  claim every square in result {
    square.tile is not :key(_, _) | :treasure(_) | :locked_door(_)
  }

  disguised = disguise(dungeon, found)
  joined = joined_to_entrances(disguised)
  prove every cell: Cell {
    (disguised.at(cell) == :rock) == seems_solid(dungeon, found, cell)
  }

  bare = disguised.repainted((_, tile) => unfurnished(tile))
  squares(bare, open_cells(disguised, disguised.cells(), joined))
}

// Whether it has a wall on just those sides where the players think that there's rock.
spec fn Square.has_seeming_walls(self, dungeon: Dungeon, found: Set<Cell>) -> Bool {
  every wall: Wall {
    @walls.has(wall) == is_seeming_wall(dungeon, found, @cell, wall)
  }
}

fn joined_to_entrances(dungeon: Dungeon) -> Set<Cell> {
  claim has_all_entrances(dungeon, result) and has_no_way_out(dungeon, result)
  claim every area: Set<Cell> {
    if has_all_entrances(dungeon, area) and has_no_way_out(dungeon, area) {
      every cell in result { area.has(cell) }
    }
  }

  sheet.flood(
    dungeon.find(:entrance),
    cell => dungeon.at(cell) != :rock,
    link: cell => stairs.other_end(dungeon, cell),
  )
}

// Whether the area has only real rock around it, and no stairs lead out of it either.
spec fn has_no_way_out(dungeon: Dungeon, area: Set<Cell>) -> Bool {
  has_both_ends(dungeon, area) and every cell in area {
    every other: Cell {
      if share_a_side(cell, other) { area.has(other) or dungeon.at(other) == :rock }
    }
  }
}

spec fn has_all_entrances(dungeon: Dungeon, area: Set<Cell>) -> Bool {
  every cell: Cell {
    if dungeon.at(cell) == :entrance { area.has(cell) }
  }
}

table unfurnished(tile: Tile) -> Tile {
  :key(_, _) or :treasure(_) => tile.emptied()
  :locked_door(_)            => :door
  else                       => tile
}
