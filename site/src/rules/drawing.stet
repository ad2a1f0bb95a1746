// A drawing is all the ink on a map. The view that shows one isn't given the dungeon, so two equal
// drawings look the same. This file turns squares into ink. Each map chooses its squares, and its
// frame, in a part of its own in drawing/.
import ./dungeon { Dungeon, same_tiles_are_found }
import ./frames { Frame, whole_sheet }
import ./outline { Wall, ground_path }
import ./outlook { seeming_tile, seems_solid, seems_walled_in }
import ./party { Party, has_seen_nothing_outside }
import ./secrets { disguise }
import ./sheet { Cell, share_a_side }
import ./stairs { are_joined, has_both_ends }
import ./tiles { Tile }

part drawing/full_map, drawing/floor_plan, drawing/players_map, drawing/back_walls
part drawing/secrecy, lemmas/drawing

pub data Drawing {
  ground: Text,
  water: Text,
  deep_water: Text,
  ripples: Text,
  walls: Text,
  hatching: Text,
  marks: List<Mark>,
}

// A door, a key or any other thing that has a symbol.
pub data Mark {
  cell: Cell,
  tile: Tile,
  // Whether it's a door whose passage runs from left to right.
  is_turned: Bool = false,
  // Whether it's a door that has been opened, or a key that has been taken.
  is_used: Bool = false,
}

// The tiles that need explaining. Only those that are drawn are listed, so a legend gives no hints.
pub fn Drawing.legend(self) -> List<Tile> {
  var tiles = Set.of(@marks.map(mark => mark.tile))
  if not @water.is_empty() { tiles.add(:water) }
  if not @deep_water.is_empty() { tiles.add(:deep_water) }
  tiles.keys().sorted_by(tile => (tile is :key(_, _) | :locked_door(_), tile.noun()))
}

// All that a map shows of one cell.
data Square { cell: Cell, tile: Tile, walls: List<Wall> }

fn open_cells(dungeon: Dungeon, among: [Cell], shown: Set<Cell>) -> List<Cell> {
  claim every cell: Cell {
    result.has(cell) == (among.has(cell) and shown.has(cell) and dungeon.at(cell) != :rock)
  }

  among.filter(cell => dungeon.at(cell) != :rock and shown.has(cell))
}

fn squares(dungeon: Dungeon, cells: [Cell]) -> List<Square> {
  claim result.size == cells.size
  claim every i, square in result {
    square.cell == cells[i]
      and square.tile == dungeon.at(cells[i])
      and square.walls == outline.walls_around(dungeon, cells[i])
  }

  cells.map(cell => Square {
    cell,
    tile: dungeon.at(cell),
    walls: outline.walls_around(dungeon, cell),
  })
}

// This isn't given the dungeon, so it can't draw anything but these squares.
fn ink(ground: [Square], trodden: Set<Cell>) -> Drawing {
  walls = ground.flat_map(square => square.walls)
  Drawing {
    ground: path_of(ground),
    water: path_of(ground.filter(square => square.tile.has_shallow_water())),
    deep_water: path_of(ground.filter(square => square.tile == :deep_water)),
    ripples: ground.map(square => outline.ripple_path(square.cell, square.tile.emptied())).join(""),
    walls: outline.wall_path(walls),
    hatching: outline.hatching_path(walls),
    marks: ground.filter_map(square => mark_for(square, trodden)),
  }
}

fn path_of(ground: [Square]) -> Text { ground_path(ground.map(square => square.cell)) }

fn mark_for(square: Square, trodden: Set<Cell>) -> Mark? {
  Square { cell, tile, .. } = square
  if not tile.has_symbol() { return none }
  Mark {
    cell,
    tile: tile.on_floor(),
    is_turned: tile.is_door() and square.runs_left_to_right(),
    is_used: (tile.is_door() or tile is :key(_, _)) and trodden.has(cell),
  }
}

// A passage that runs from left to right has its walls above and below. It's enough that most of
// the walls are there, since half of a double door has just one, and a false door has a third
// behind it.
fn Square.runs_left_to_right(self) -> Bool {
  above_or_below = @walls.count(wall => wall.rock.x == @cell.x)
  above_or_below > @walls.size - above_or_below
}

// The claims of both the floor plan and the players' map use these two.
spec fn covers(ground: [Square], cell: Cell) -> Bool {
  any square in ground { square.cell == cell }
}

spec fn is_seeming_wall(dungeon: Dungeon, found: Set<Cell>, cell: Cell, wall: Wall) -> Bool {
  wall.open == cell and share_a_side(cell, wall.rock) and seems_solid(dungeon, found, wall.rock)
}
