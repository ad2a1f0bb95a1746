// Hides a dungeon's secrets. What the players see, and where they walk, is worked out from a
// disguised dungeon, so it can't give a secret away.
import ./dungeon { Dungeon }
import ./outlook { seems_solid }
import ./sheet { Cell }
import ./tiles { Tile }

pub fn is_secret(tile: Tile) -> Bool { cover_for(tile) != tile }

pub table cover_for(tile: Tile) -> Tile {
  :secret_door => :rock
  :trap(_)     => tile.emptied()
  else         => tile
}

// The dungeon as it seems to players who have found only the secrets in these cells.
pub fn disguise(dungeon: Dungeon, found: Set<Cell>) -> Dungeon {
  claim result.level_count() == dungeon.level_count()
  claim every cell: Cell {
    result.at(cell) == if found.has(cell) { dungeon.at(cell) } else { cover_for(dungeon.at(cell)) }
  }

  dungeon.repainted((cell, tile) => if found.has(cell) { tile } else { cover_for(tile) })
}

// The dungeon that the party walks in. Its hidden doors are rock, but its traps can still be
// sprung.
pub fn walled_up(dungeon: Dungeon, found: Set<Cell>) -> Dungeon {
  claim result.level_count() == dungeon.level_count()
  claim every cell: Cell {
    result.at(cell) == if seems_solid(dungeon, found, cell) { Tile.rock } else { dungeon.at(cell) }
  }

  dungeon.repainted((cell, tile) => if tile == :secret_door and not found.has(cell) {
    :rock
  } else {
    tile
  })
}
