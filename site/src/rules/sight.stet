// What a lamp lights. Light goes in straight lines, from the middle of one cell to that of another.
// A cell is clear if it's ground, so the caller makes floor of any door that's open.
import ./dungeon { Dungeon }
import ./sheet { Cell, is_between, share_a_side }

part lemmas/sight

// The clear cells that a lamp lights, if it shines for `range` cells.
pub fn lit(dungeon: Dungeon, lamp: Cell, range: Int) -> List<Cell> {
  claim every cell: Cell {
    result.has(cell) == (is_within(lamp, cell, range) and has_ray(dungeon, lamp, cell))
  }

  nearby = sheet.rectangle(lamp.moved(-range, -range), lamp.moved(range, range))
  prove every cell: Cell {
    if is_within(lamp, cell, range) {
      (cell.x - lamp.x).abs() <= range.abs() and (cell.y - lamp.y).abs() <= range.abs()
    }
  } by {
    pool_fits_square(lamp, cell, range)
  }

  nearby.filter(cell => is_in_range(lamp, cell, range) and can_see(dungeon, lamp, cell))
}

// The distance is rounded to whole cells, which gives a pool of light with no spikes.
pub spec fn is_within(lamp: Cell, cell: Cell, range: Int) -> Bool {
  (across, down) = (cell.x - lamp.x, cell.y - lamp.y)
  cell.level == lamp.level
    and 4 * (across * across + down * down) < (2 * range + 1) * (2 * range + 1)
}

pub fn is_in_range(lamp: Cell, cell: Cell, range: Int) -> Bool {
  claim result == is_within(lamp, cell, range)

  (across, down) = (cell.x - lamp.x, cell.y - lamp.y)
  cell.level == lamp.level and across * across + down * down <= range * range + range
}

pub spec fn has_ray(dungeon: Dungeon, from: Cell, to: Cell) -> Bool {
  any ray: List<Cell> { is_ray(dungeon, from, to, ray) }
}

// A ray is a chain of clear cells along the straight line. Each shares a side with the one before,
// so there's no way for it to pass between two rocks that touch at a corner.
pub spec fn is_ray(dungeon: Dungeon, from: Cell, to: Cell, ray: [Cell]) -> Bool {
  ray.first() == from
    and ray.last() == to
    and (every cell in ray {
      dungeon.at(cell).is_ground() and touches_line(from, to, cell)
    })
    and (every i in 1..ray.size { share_a_side(ray[i - 1], ray[i]) })
}

// Whether the line through the middles of `from` and `to` touches this cell, if only at a corner.
pub spec fn touches_line(from: Cell, to: Cell, cell: Cell) -> Bool {
  (across, down) = (to.x - from.x, to.y - from.y)
  cell.level == from.level
    and 2 * ((cell.x - from.x) * down - (cell.y - from.y) * across).abs()
      <= across.abs() + down.abs()
}

fn can_see(dungeon: Dungeon, from: Cell, to: Cell) -> Bool {
  proved require from.level == to.level
  claim result == has_ray(dungeon, from, to)

  cast(dungeon, from, to) is not none
}

// Follows the line a cell at a time, and returns none if it's blocked.
fn cast(dungeon: Dungeon, from: Cell, to: Cell) -> List<Cell>? {
  proved require from.level == to.level
  claim if result is some(ray) {
    is_ray(dungeon, from, to, ray)
  } else {
    not has_ray(dungeon, from, to)
  }

  if not dungeon.at(from).is_ground() { return none }
  var ray: List<Cell> = [from], cell = from
  while cell != to {
    invariant ray.first() == from and ray.last() == cell and is_between(from, to, cell)

    cell = next_on_line(dungeon, from, to, cell)
    if not dungeon.at(cell).is_ground() {
      prove every other: List<Cell> { not is_ray(dungeon, from, to, other) } by {
        if is_ray(dungeon, from, to, other) {
          chain_skips_nothing(from, to, other, other.size - 1, progress(from, to, cell))
        }
      }

      return none
    }

    ray.push(cell)
  }

  ray
}

// How many steps the cell is along the way, counting those that go backward against it.
spec fn progress(from: Cell, to: Cell, cell: Cell) -> Int {
  (if to.x < from.x { from.x - cell.x } else { cell.x - from.x })
    + (if to.y < from.y { from.y - cell.y } else { cell.y - from.y })
}

fn next_on_line(dungeon: Dungeon, from: Cell, to: Cell, cell: Cell) -> Cell {
  proved require from.level == to.level
  proved require cell != to and is_between(from, to, cell) and touches_line(from, to, cell)
  claim share_a_side(cell, result)
    and is_between(from, to, result)
    and touches_line(from, to, result)

  // If this cell is blocked, the line has no other way to get as far.
  claim every other: Cell {
    if touches_line(from, to, other)
        and progress(from, to, other) == progress(from, to, result)
        and dungeon.at(other).is_ground() {
      dungeon.at(result).is_ground()
    }
  }

  beside = cell.moved(if to.x < from.x { -1 } else { 1 }, 0)
  beyond = cell.moved(0, if to.y < from.y { -1 } else { 1 })

  // These say how soon the line leaves the cell's column and its row, scaled to whole numbers.
  leaves_column = (2 * (cell.x - from.x).abs() + 1) * (to.y - from.y).abs()
  leaves_row = (2 * (cell.y - from.y).abs() + 1) * (to.x - from.x).abs()

  prove every other: Cell {
    if touches_line(from, to, other) and progress(from, to, other) == progress(from, to, cell) + 1 {
      (other == beside and leaves_column <= leaves_row)
        or (other == beyond and leaves_column >= leaves_row)
    }
  } by {
    line_goes_on(from, to, cell, other)
  }

  // If it leaves exactly by a corner, it may graze one rock, but it needs the other side clear.
  if leaves_column == leaves_row {
    return if dungeon.at(beside).is_ground() { beside } else { beyond }
  }

  if leaves_column < leaves_row { beside } else { beyond }
}
