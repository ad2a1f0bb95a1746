// A dungeon is a tile for each cell of the sheet.
import ./sheet { Cell, columns, rows }
import ./tiles { Lock, Tile }

pub type Dungeon { tiles: List<Tile> } where tiles.size == columns * rows

pub fn Dungeon.solid_rock() -> Dungeon { Dungeon { tiles: List.filled(columns * rows, Tile.rock) } }

// All that lies beyond the sheet is rock.
pub fn Dungeon.at(self, cell: Cell) -> Tile {
  if cell.is_on_sheet() { @tiles[cell.y * columns + cell.x] } else { :rock }
}

pub fn Dungeon.paint(edit self, cell: Cell, tile: Tile) {
  claim every other: Cell {
    @at(other) == if other == cell and cell.is_on_sheet() { tile } else { (old self).at(other) }
  }

  if cell.is_on_sheet() { @tiles[cell.y * columns + cell.x] = tile }
}

// A copy in which each cell has the tile that `choose` gives for it.
pub fn Dungeon.repainted(self, choose: pure fn(Cell, Tile) -> Tile) -> Dungeon {
  claim every cell: Cell {
    if cell.is_on_sheet() { result.at(cell) == choose(cell, @at(cell)) }
  }

  Dungeon {
    tiles: List.filled_by(
      columns * rows,
      i => choose(Cell { x: i % columns, y: i / columns }, @tiles[i]),
    ),
  }
}

// The cells that have this tile, in reading order.
pub fn Dungeon.find(self, tile: Tile) -> List<Cell> {
  claim every cell: Cell {
    result.has(cell) == (cell.is_on_sheet() and @at(cell) == tile)
  }

  sheet.cells().filter(cell => @at(cell) == tile)
}

// The cells that have a key to this lock, in water or out of it.
pub fn Dungeon.find_keys(self, lock: Lock) -> List<Cell> {
  claim every cell: Cell { result.has(cell) == @at(cell).is_key_to(lock) }

  sheet.cells().filter(cell => @at(cell).is_key_to(lock))
}

pub fn Dungeon.find_traps(self) -> List<Cell> {
  sheet.cells().filter(cell => @at(cell) is :trap(_))
}

pub proof fn same_tiles_are_found(a: Dungeon, b: Dungeon, tile: Tile) {
  require every cell: Cell { (a.at(cell) == tile) == (b.at(cell) == tile) }
  claim a.find(tile) == b.find(tile)

  filter_same(sheet.cells(), cell => a.at(cell) == tile, cell => b.at(cell) == tile)
}

// As text, a dungeon has a line of symbols for each row. Whatever a text leaves out is rock.
pub Dungeon is Shown {
  fn text(self) -> Text {
    @tiles.chunks(columns).map(row => row.map(tile => tile.symbol()).join("")).join("\n")
  }
}

pub Dungeon is FromText {
  fn read(text: Str) -> Dungeon? {
    var dungeon = Dungeon.solid_rock()
    for y, line in text.lines() {
      for x, symbol in line.bytes {
        cell = Cell { x, y }
        if not cell.is_on_sheet() { return none }
        dungeon.paint(cell, try Tile.from_symbol(symbol))
      }
    }

    dungeon
  }
}
