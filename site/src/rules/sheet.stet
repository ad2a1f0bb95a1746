// The sheet of squared paper, and the cells on it.
import json { Json }

pub const columns = 36
pub const rows = 26

// A cell may lie off the sheet, as the neighbors of one on its edge do. Each level has a sheet of
// its own, and the top one is level 0.
pub data Cell { x: Int, y: Int, level: Int = 0 }
pub Cell is Json { omits_defaults = true }

// Every cell of a level's sheet, in reading order.
pub fn cells(level: Int) -> List<Cell> {
  claim every cell: Cell {
    result.has(cell) == (cell.is_on_sheet() and cell.level == level)
  }

  rectangle(Cell { x: 0, y: 0, level }, Cell { x: columns - 1, y: rows - 1, level })
}

// The part of the first one's sheet that lies between two opposite corners, in reading order.
pub fn rectangle(a: Cell, b: Cell) -> List<Cell> {
  claim every cell: Cell {
    result.has(cell) == (cell.is_on_sheet() and is_between(a, b, cell))
  }

  var found = List<Cell>()
  for y in max(min(a.y, b.y), 0)..min(max(a.y, b.y) + 1, rows) {
    for x in max(min(a.x, b.x), 0)..min(max(a.x, b.x) + 1, columns) {
      invariant every cell: Cell {
        found.has(cell)
          == (cell.is_on_sheet()
            and is_between(a, b, cell)
            and (cell.y < y or (cell.y == y and cell.x < x)))
      }

      found.push(Cell { x, y, level: a.level })
    }
  }

  found
}

pub spec fn is_between(a: Cell, b: Cell, cell: Cell) -> Bool {
  cell.level == a.level
    and min(a.x, b.x) <= cell.x <= max(a.x, b.x)
    and min(a.y, b.y) <= cell.y <= max(a.y, b.y)
}

pub fn Cell.is_on_sheet(self) -> Bool { 0 <= @x < columns and 0 <= @y < rows }

pub fn Cell.moved(self, across: Int, down: Int) -> Cell {
  Cell { ..self, x: @x + across, y: @y + down }
}

// The same square of another level.
pub fn Cell.on_level(self, level: Int) -> Cell { Cell { ..self, level } }

// Cells that meet only at a corner don't share a side. Neither feet nor light pass between those.
pub spec fn share_a_side(a: Cell, b: Cell) -> Bool {
  a.level == b.level
    and ((a.x == b.x and (a.y == b.y + 1 or a.y == b.y - 1))
      or (a.y == b.y and (a.x == b.x + 1 or a.x == b.x - 1)))
}

pub fn Cell.neighbors(self) -> List<Cell> {
  claim every other: Cell { result.has(other) == share_a_side(self, other) }

  [@moved(0, -1), @moved(1, 0), @moved(0, 1), @moved(-1, 0)]
}

// The eight cells that touch this one, at a side or a corner.
pub fn Cell.ring(self) -> List<Cell> {
  claim every other: Cell {
    result.has(other)
      == (other.level == @level and max((other.x - @x).abs(), (other.y - @y).abs()) == 1)
  }

  @neighbors() + [@moved(-1, -1), @moved(1, -1), @moved(1, 1), @moved(-1, 1)]
}

// How many steps it would take to get there, with nothing in the way.
pub fn Cell.distance(self, other: Cell) -> Int { (other.x - @x).abs() + (other.y - @y).abs() }

// The neighbors that are nearer to the target.
pub fn Cell.steps_toward(self, target: Cell) -> List<Cell> {
  @neighbors().filter(step => step.distance(target) < @distance(target))
}

// The neighbors of each of these cells that are further from the origin than it is.
pub fn just_beyond(area: [Cell], origin: Cell) -> List<Cell> {
  claim every next: Cell {
    result.has(next) == any cell in area { leads_away(origin, cell, next) }
  }

  var found = List<Cell>()
  for cell in area { found.append(cell.steps_away_from(origin)) }
  found
}

fn Cell.steps_away_from(self, origin: Cell) -> List<Cell> {
  claim every next: Cell { result.has(next) == leads_away(origin, self, next) }

  @neighbors().filter(step => step.distance(origin) > @distance(origin))
}

pub spec fn leads_away(origin: Cell, from: Cell, to: Cell) -> Bool {
  share_a_side(from, to)
    and (to.x - origin.x).abs() + (to.y - origin.y).abs()
      > (from.x - origin.x).abs() + (from.y - origin.y).abs()
}

pub fn row_letter(row: Int) -> Text { "{Char(u8(65 + row))}" }

// The cell as the sheet's margins name it, such as "C12".
pub fn Cell.label(self) -> Text { "{row_letter(@y)}{@x + 1}" }

// The cells that can be reached from `starts`, a side at a time, through those that `belongs`
// accepts. If `link` gives a cell another to lead to, that counts as being beside it.
pub fn flood(
  starts: [Cell],
  belongs: pure fn(Cell) -> Bool,
  link: pure fn(Cell) -> Cell? = no_link,
) -> Set<Cell> {
  // It's the smallest area that has the starts, and from which there's nowhere left to spread.
  claim (every cell in starts { result.has(cell) }) and is_closed(result, belongs, link)
  claim every area: Set<Cell> {
    if (every cell in starts { area.has(cell) }) and is_closed(area, belongs, link) {
      every cell in result { area.has(cell) }
    }
  }

  var found = Set.of(starts), next = 0
  while next < found.size {
    invariant every cell in starts { found.has(cell) }
    invariant 0 <= next <= found.size
    invariant every i in 0..next { has_ways_on(found, found.key_at(i), belongs, link) }
    invariant every area: Set<Cell> {
      if (every cell in starts { area.has(cell) }) and is_closed(area, belongs, link) {
        every cell in found { area.has(cell) }
      }
    }

    var ways = found.key_at(next).neighbors()
    if link(found.key_at(next)) is some(far) { ways.push(far) }
    found.extend(ways.filter(cell => cell.is_on_sheet() and belongs(cell)))
    next += 1
  }

  found
}

pub fn no_link(_cell: Cell) -> Cell? { none }

pub spec fn is_closed(
  area: Set<Cell>,
  belongs: pure fn(Cell) -> Bool,
  link: pure fn(Cell) -> Cell?,
) -> Bool {
  every cell in area { has_ways_on(area, cell, belongs, link) }
}

pub spec fn has_ways_on(
  area: Set<Cell>,
  cell: Cell,
  belongs: pure fn(Cell) -> Bool,
  link: pure fn(Cell) -> Cell?,
) -> Bool {
  every other: Cell {
    if (share_a_side(cell, other) or link(cell) == other)
        and other.is_on_sheet()
        and belongs(other) {
      area.has(other)
    }
  }
}

expect Cell { x: 11, y: 2 }.label() == "C12"
expect cells(0).last()?.label() == "Z36"
expect flood([Cell { x: 0, y: 0 }], cell => cell.x < 3 and cell.y < 2).size == 6
expect flood([Cell { x: 0, y: 0 }], cell => cell.x == cell.y).size == 1
