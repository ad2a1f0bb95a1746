// Turns cells into SVG paths: their ground, their walls, and the hatching behind the walls.
import math { tau }
import ./dungeon { Dungeon }
import ./sheet { Cell, share_a_side }
import ./tiles { Tile }

// The side of a cell, in the picture's units.
pub const unit = 40

// A wall is the side that an open cell shares with rock.
pub data Wall { open: Cell, rock: Cell }

// The cell on the other side of the open one.
pub fn Wall.opposite(self) -> Cell { @open.moved(@open.x - @rock.x, @open.y - @rock.y) }

pub fn walls_around(dungeon: Dungeon, open: Cell) -> List<Wall> {
  claim every wall: Wall {
    result.has(wall)
      == (wall.open == open and share_a_side(open, wall.rock) and dungeon.at(wall.rock) == :rock)
  }

  open.neighbors().filter(other => dungeon.at(other) == :rock).map(rock => Wall { open, rock })
}

pub fn ground_path(cells: [Cell]) -> Text {
  cells.map(cell => "M{cell.x * unit} {cell.y * unit}h{unit}v{unit}h-{unit}z").join("")
}

// One ripple for water, and two if it's deep, so that they can be told apart without color.
pub fn ripple_path(cell: Cell, tile: Tile) -> Text {
  (x, y, ripple) = (cell.x * unit, cell.y * unit, "q4 -6 8 0t8 0")
  match tile {
    :water => "M{x + 12} {y + 20}{ripple}"
    :deep_water => "M{x + 6} {y + 12}{ripple}m-4 16{ripple}"
    else => ""
  }
}

pub fn wall_path(walls: [Wall]) -> Text {
  var path = ""
  for wall in walls {
    (x, y) = (max(wall.open.x, wall.rock.x), max(wall.open.y, wall.rock.y))
    direction = if wall.open.y == wall.rock.y { "v" } else { "h" }
    path.add("M{x * unit} {y * unit}{direction}{unit}")
  }

  path
}

// The hatching is a tuft of pen strokes in each quarter cell behind a wall or its ends. It depends
// on the walls alone, so it says nothing about how thick the rock is.
pub fn hatching_path(walls: [Wall]) -> Text {
  var quarters = Set<(Int, Int)>()
  for wall in walls {
    (across, down) = (wall.rock.x - wall.open.x, wall.rock.y - wall.open.y)
    (x, y) = (2 * wall.rock.x + max(-across, 0), 2 * wall.rock.y + max(-down, 0))
    for along in -1..=2 {
      quarters.add(if across == 0 { (x + along, y) } else { (x, y + along) })
    }
  }

  quarters
    .map(((x, y)) => "M{(2 * x + 1) * unit / 4} {(2 * y + 1) * unit / 4}{tuft_for(x, y)}")
    .join("")
}

const tuft_count = 11
const tufts: List<Text> = List.filled_by(tuft_count, i => tuft(tau * F64(i) / F64(tuft_count)))

// These numbers only serve to scramble the angles, so that the hatching looks drawn by hand.
fn tuft_for(x: Int, y: Int) -> Str {
  tufts[(3 * x + 8 * y + (x * x + y * y + x * y) % 7 / 4).floor_mod(tuft_count)]
}

// Four parallel strokes of uneven length, around the point where the pen is.
fn tuft(angle: F64) -> Text {
  var path = "", pen = (0, 0)
  for (offset, length) in [(-9.0, 8.0), (-3.0, 12.0), (3.0, 13.0), (9.0, 10.0)] {
    (start, end) = (turned(-length, offset, angle), turned(length, offset, angle))
    path.add("m{start.0 - pen.0} {start.1 - pen.1}l{end.0 - start.0} {end.1 - start.1}")
    pen = end
  }

  path
}

fn turned(x: F64, y: F64, angle: F64) -> (Int, Int) {
  (across, down) = (x * angle.cos() - y * angle.sin(), x * angle.sin() + y * angle.cos())
  (across.round().to_int_clamped(-unit, unit), down.round().to_int_clamped(-unit, unit))
}
