// The geometry that shows that nothing in plain sight is left unlit.
part of sight

proof fn pool_fits_square(lamp: Cell, cell: Cell, range: Int) {
  require is_within(lamp, cell, range)
  claim (cell.x - lamp.x).abs() <= range.abs() and (cell.y - lamp.y).abs() <= range.abs()
}

// The line goes on by the side that it comes to first, or by either if it leaves at a corner.
proof fn line_goes_on(from: Cell, to: Cell, cell: Cell, next: Cell) {
  require from.level == to.level
  require cell != to and is_between(from, to, cell) and touches_line(from, to, cell)
  require touches_line(from, to, next) and progress(from, to, next) == progress(from, to, cell) + 1

  spec leaves_column = (2 * (cell.x - from.x).abs() + 1) * (to.y - from.y).abs()
  spec leaves_row = (2 * (cell.y - from.y).abs() + 1) * (to.x - from.x).abs()
  claim (next.y == cell.y and leaves_column <= leaves_row)
    or (next.x == cell.x and leaves_column >= leaves_row)

  forward_line_goes_on(
    (to.x - from.x).abs(),
    (to.y - from.y).abs(),
    (cell.x - from.x).abs(),
    (cell.y - from.y).abs(),
    if to.x < from.x { from.x - next.x } else { next.x - from.x },
    if to.y < from.y { from.y - next.y } else { next.y - from.y },
  )
}

// The same, for a line that runs to the right and down from the origin.
proof fn forward_line_goes_on(across: Int, down: Int, x: Int, y: Int, next_x: Int, next_y: Int) {
  require across >= 0 and down >= 0 and across + down > 0 and next_x + next_y == x + y + 1
  require 2 * (x * down - y * across).abs() <= across + down
  require 2 * (next_x * down - next_y * across).abs() <= across + down
  claim (next_y == y and (2 * x + 1) * down <= (2 * y + 1) * across)
    or (next_x == x and (2 * x + 1) * down >= (2 * y + 1) * across)

  // Of the cells that are one step further on, each is `across + down` further to one side of the
  // line than the last. So only the two beside this cell can touch it.
  prove next_x * down - next_y * across
    == x * down - y * across - across + (next_x - x) * (across + down)
}

proof fn chain_skips_nothing(from: Cell, to: Cell, chain: [Cell], index: Int, steps: Int) {
  require 0 <= index < chain.size and chain[0] == from
  require every i in 1..chain.size { share_a_side(chain[i - 1], chain[i]) }
  require 0 <= steps <= progress(from, to, chain[index])
  claim any cell in chain { progress(from, to, cell) == steps }

  if steps < progress(from, to, chain[index]) {
    chain_skips_nothing(from, to, chain, index - 1, steps)
  }
}
