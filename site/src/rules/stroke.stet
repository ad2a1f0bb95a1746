// One stroke of a tool, from where the pointer went down to where it is now.
import ./sheet { Cell }
import ./tiles { Tile }

pub type Shape = rectangle | freehand | single_cell

pub type Stroke {
  pub readonly tile: Tile,
  pub readonly shape: Shape,
  start: Cell,
  pub readonly end: Cell,
  trail: Set<Cell>,
}

pub fn Stroke.new(tile: Tile, shape: Shape, start: Cell) -> Stroke {
  Stroke { tile, shape, start, end: start, trail: Set.of([start]) }
}

// A quick hand skips cells, so they're filled in. The trail never cuts a corner, and so a passage
// that's drawn at a slant can be walked.
pub fn Stroke.drag_to(edit self, target: Cell) {
  from = @end
  while @end != target {
    @end = @end.steps_toward(target).min_by(step => drift(from, target, step))
      else panic("There's a step toward any other cell.")
    @trail.add(@end)
  }
}

// This grows with the cell's distance from the straight line.
fn drift(from: Cell, to: Cell, cell: Cell) -> Int {
  ((cell.x - from.x) * (to.y - from.y) - (cell.y - from.y) * (to.x - from.x)).abs()
}

// A rectangle's size in cells, such as "4 × 2".
pub fn Stroke.measure(self) -> Text? {
  if @shape != :rectangle { return none }
  (first, last) = (try @cells().first(), try @cells().last())
  "{last.x - first.x + 1} × {last.y - first.y + 1}"
}

pub fn Stroke.cells(self) -> List<Cell> {
  match @shape {
    :single_cell => [@end]
    :freehand => @trail.keys()
    :rectangle => sheet.rectangle(@start, @end)
  }
}
