// Hides a dungeon's secrets. Whatever the players see or do is worked out from the disguised
// dungeon, so it can't give a secret away.
import ./dungeon { Dungeon }
import ./sheet { Cell }
import ./tiles { Tile }

pub fn is_secret(tile: Tile) -> Bool { cover_for(tile) != tile }

pub table cover_for(tile: Tile) -> Tile {
  :secret_door => :rock
  :trap        => :floor
  else         => tile
}

// The dungeon as it seems to players who have found only the secrets in these cells.
pub fn disguise(dungeon: Dungeon, found: Set<Cell>) -> Dungeon {
  claim every cell: Cell {
    result.at(cell) == if found.has(cell) { dungeon.at(cell) } else { cover_for(dungeon.at(cell)) }
  }

  dungeon.repainted((cell, tile) => if found.has(cell) { tile } else { cover_for(tile) })
}
