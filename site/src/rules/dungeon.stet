// A dungeon is a tile for each cell of each of its levels.
import ./sheet { Cell, columns, rows }
import ./tiles { Lock, Tile }

pub const most_levels = 6
const level_size = columns * rows

pub type Dungeon { tiles: List<Tile> }
  where tiles.size % level_size == 0 and level_size <= tiles.size <= most_levels * level_size

pub fn Dungeon.solid_rock() -> Dungeon { Dungeon { tiles: List.filled(level_size, Tile.rock) } }

pub fn Dungeon.level_count(self) -> Int { @tiles.size / level_size }

pub fn Dungeon.has(self, cell: Cell) -> Bool {
  cell.is_on_sheet() and 0 <= cell.level < @level_count()
}

// The cell as it's named to the game master, such as "A5 on level 1".
pub fn Dungeon.label(self, cell: Cell) -> Text {
  if @level_count() == 1 { cell.label() } else { "{cell.label()} on level {cell.level + 1}" }
}

// Every cell, from the top level down, and each level in reading order.
pub fn Dungeon.cells(self) -> List<Cell> {
  claim every cell: Cell { result.has(cell) == @has(cell) }

  all = List.filled_by(@tiles.size, index => cell_at(index))
  prove every cell: Cell {
    if @has(cell) { all[index_of(cell)] == cell }
  }

  all
}

fn index_of(cell: Cell) -> Int { cell.level * level_size + cell.y * columns + cell.x }

fn cell_at(index: Int) -> Cell {
  Cell { x: index % columns, y: index % level_size / columns, level: index / level_size }
}

// All that lies beyond the sheets is rock.
pub fn Dungeon.at(self, cell: Cell) -> Tile {
  if @has(cell) { @tiles[index_of(cell)] } else { :rock }
}

pub fn Dungeon.paint(edit self, cell: Cell, tile: Tile) {
  claim @level_count() == old @level_count()
  claim every other: Cell {
    @at(other) == if other == cell and @has(cell) { tile } else { (old self).at(other) }
  }

  if @has(cell) { @tiles[index_of(cell)] = tile }
}

// Adds a level of solid rock at the bottom.
pub fn Dungeon.add_level(edit self) {
  require @level_count() < most_levels
  claim @level_count() == old @level_count() + 1
  claim every cell: Cell { @at(cell) == (old self).at(cell) }

  @tiles.grow_by(level_size, :rock)
}

// Removes the bottom level.
pub fn Dungeon.remove_level(edit self) {
  require @level_count() > 1
  claim @level_count() == old @level_count() - 1
  claim every cell: Cell {
    @at(cell) == if cell.level < @level_count() { (old self).at(cell) } else { :rock }
  }

  @tiles.truncate(@tiles.size - level_size)
}

// A copy in which each cell has the tile that `choose` gives for it.
pub fn Dungeon.repainted(self, choose: pure fn(Cell, Tile) -> Tile) -> Dungeon {
  claim result.level_count() == @level_count()
  claim every cell: Cell {
    if @has(cell) { result.at(cell) == choose(cell, @at(cell)) }
  }

  Dungeon { tiles: List.filled_by(@tiles.size, index => choose(cell_at(index), @tiles[index])) }
}

// The cells that have this tile, in the order of `cells`.
pub fn Dungeon.find(self, tile: Tile) -> List<Cell> {
  claim every cell: Cell { result.has(cell) == (@has(cell) and @at(cell) == tile) }

  @cells().filter(cell => @at(cell) == tile)
}

pub fn Dungeon.has_entrance(self) -> Bool {
  claim result == any cell: Cell { @at(cell) == :entrance }

  prove every index, tile in @tiles { @at(@cells()[index]) == tile }
  @tiles.has(:entrance)
}

// The cells that have a key to this lock, in water or out of it.
pub fn Dungeon.find_keys(self, lock: Lock) -> List<Cell> {
  claim every cell: Cell { result.has(cell) == @at(cell).is_key_to(lock) }

  @cells().filter(cell => @at(cell).is_key_to(lock))
}

pub fn Dungeon.find_traps(self) -> List<Cell> { @cells().filter(cell => @at(cell) is :trap(_)) }

pub proof fn same_tiles_are_found(a: Dungeon, b: Dungeon, tile: Tile) {
  require a.level_count() == b.level_count()
  require every cell: Cell { (a.at(cell) == tile) == (b.at(cell) == tile) }
  claim a.find(tile) == b.find(tile)

  filter_same(a.cells(), cell => a.at(cell) == tile, cell => b.at(cell) == tile)
}

pub const level_break = "\n---\n"

// As text, a level has a line of symbols for each row, and a line of dashes parts it from the next.
// Whatever a text leaves out is rock.
pub Dungeon is Shown {
  fn text(self) -> Text {
    @tiles.chunks(level_size).map(level => level_text(level)).join(level_break)
  }
}

fn level_text(level: [Tile]) -> Text {
  level.chunks(columns).map(row => row.map(tile => tile.symbol()).join("")).join("\n")
}

pub Dungeon is FromText {
  fn read(text: Str) -> Dungeon? {
    var dungeon = Dungeon.solid_rock()
    for level, plan in text.split_text(level_break).list() {
      if level == most_levels { return none }
      if level > 0 { dungeon.add_level() }
      for y, line in plan.lines() {
        for x, symbol in line.bytes {
          cell = Cell { x, y, level }
          if not cell.is_on_sheet() { return none }
          dungeon.paint(cell, try Tile.from_symbol(symbol))
        }
      }
    }

    dungeon
  }
}
