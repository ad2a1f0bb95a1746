// Stairs, which are the only way from one level to another.
import ./dungeon { Dungeon }
import ./sheet { Cell }
import ./tiles { Tile }

// Stairs down are joined to stairs up on the same square of the next level, and lead both ways.
pub spec fn are_joined(dungeon: Dungeon, a: Cell, b: Cell) -> Bool {
  leads_down(dungeon, a, b) or leads_down(dungeon, b, a)
}

spec fn leads_down(dungeon: Dungeon, top: Cell, foot: Cell) -> Bool {
  top.x == foot.x
    and top.y == foot.y
    and foot.level == top.level + 1
    and dungeon.at(top) == :stairs_down
    and dungeon.at(foot) == :stairs_up
}

// Whether no stairs lead out of the area.
pub spec fn has_both_ends(dungeon: Dungeon, area: Set<Cell>) -> Bool {
  every cell in area {
    every other: Cell {
      if are_joined(dungeon, cell, other) { area.has(other) }
    }
  }
}

// Where the stairs in this cell come out, if there are any and they're joined.
pub fn other_end(dungeon: Dungeon, cell: Cell) -> Cell? {
  claim every other: Cell { (result == other) == are_joined(dungeon, cell, other) }

  (end, tile) = try wanted_end(dungeon, cell)
  if dungeon.at(end) == tile { end } else { none }
}

// What it would take to join the stairs in this cell: the other kind, and where.
fn wanted_end(dungeon: Dungeon, cell: Cell) -> (Cell, Tile)? {
  match dungeon.at(cell) {
    :stairs_down => (cell.on_level(cell.level + 1), Tile.stairs_up)
    :stairs_up => (cell.on_level(cell.level - 1), Tile.stairs_down)
    else => none
  }
}

// The stairs to warn of. Those that go down from the bottom level may lead to one that's yet to be
// drawn.
pub fn dead_ends(dungeon: Dungeon) -> List<Cell> {
  claim every cell: Cell {
    result.has(cell)
      == ((dungeon.at(cell) == :stairs_up
          or (dungeon.at(cell) == :stairs_down and cell.level + 1 < dungeon.level_count()))
        and every other: Cell { not are_joined(dungeon, cell, other) })
  }

  bottom = dungeon.level_count() - 1
  dungeon.cells().filter(cell => match dungeon.at(cell) {
    :stairs_up => not is_joined(dungeon, cell)
    :stairs_down => cell.level < bottom and not is_joined(dungeon, cell)
    else => false
  })
}

fn is_joined(dungeon: Dungeon, cell: Cell) -> Bool {
  claim result == any other: Cell { are_joined(dungeon, cell, other) }

  other_end(dungeon, cell) is not none
}

// The stairs that would have to be painted on this level to join those above and below it.
pub fn awaited(dungeon: Dungeon, level: Int) -> List<(Cell, Tile)> {
  (sheet.cells(level - 1) + sheet.cells(level + 1))
    .filter_map(cell => wanted_end(dungeon, cell))
    .filter(((end, tile)) => end.level == level and dungeon.at(end) != tile)
}
