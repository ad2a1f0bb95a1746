// A frame is the block of rows and columns that a map shows. It's the same on every level.
import ./sheet { Cell, columns, rows }

// Its first and last columns, and its first and last rows.
pub data Frame { left: Int, right: Int, top: Int, bottom: Int }
  where 0 <= left <= right < columns and 0 <= top <= bottom < rows

pub const whole_sheet = Frame { left: 0, right: columns - 1, top: 0, bottom: rows - 1 }

pub fn Frame.column_count(self) -> Int { @right - @left + 1 }

pub fn Frame.row_count(self) -> Int { @bottom - @top + 1 }

pub spec fn Frame.has(self, cell: Cell) -> Bool {
  @left <= cell.x <= @right and @top <= cell.y <= @bottom
}

// Whether it has this cell, with a square to spare on each side where the sheet has one.
pub spec fn Frame.surrounds(self, cell: Cell) -> Bool {
  @has(cell)
    and (@left < cell.x or cell.x == 0)
    and (cell.x < @right or cell.x == columns - 1)
    and (@top < cell.y or cell.y == 0)
    and (cell.y < @bottom or cell.y == rows - 1)
}

pub spec fn Frame.is_within(self, other: Frame) -> Bool {
  other.left <= @left and @right <= other.right and other.top <= @top and @bottom <= other.bottom
}

// The smallest frame that surrounds all these cells, or the whole sheet if there are none.
pub fn around(cells: [Cell]) -> Frame {
  require cells.all(cell => cell.is_on_sheet())
  claim if cells.is_empty() { result == whole_sheet }
  claim every cell in cells { result.surrounds(cell) }
  claim every other: Frame {
    if not cells.is_empty() and (every cell in cells { other.surrounds(cell) }) {
      result.is_within(other)
    }
  }

  (left, right) = span(cells.map(cell => cell.x), columns)
  (top, bottom) = span(cells.map(cell => cell.y), rows)
  Frame { left, right, top, bottom }
}

// The first and the last to show of `count` rows or columns, given those that are in use.
fn span(used: [Int], count: Int) -> (Int, Int) {
  (some(first), some(last)) = (used.min(), used.max()) else return (0, count - 1)
  (max(first - 1, 0), min(last + 1, count - 1))
}
