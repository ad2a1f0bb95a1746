// The map on the table. It can be zoomed, and it turns the pointer's events into cells.
import extra/zoomable { Zoomable }
import ../rules/sheet { Cell, columns, rows }
import ./paper

pub data Press { cell: Cell, is_right_button: Bool, has_shift: Bool }

// Where a press begins a drag. Anywhere else it moves the paper.
pub type Grip = anywhere | near(Cell) | nowhere

// One cell is too small for a finger, so those around it count too.
fn Grip.covers(self, cell: Cell) -> Bool {
  match self {
    :anywhere => cell.is_on_sheet()
    :near(middle) => cell == middle or middle.ring().has(cell)
    :nowhere => false
  }
}

pub view Board(
  grip: Grip,
  children: view(),
  on.grab: Press,
  on.pull: Cell,
  on.release,
  on.interrupt,
  on.tap: Cell,
  on.point: Cell?,
  on.arrow: (Int, Int),
  ...svg,
) {
  var dragging_pointer: Int? = none
  var tap_start: (F64, F64, Cell)? = none
  var last_cell: Cell? = none

  fn press(event: PointerEvent) {
    // A second finger is neither a stroke nor a tap.
    if @dragging_pointer is not none or @tap_start is not none { return interrupt() }
    cell = cell_under(event)
    if grip != :anywhere and event.button == 0 {
      @tap_start = (event.client_x, event.client_y, cell)
    }

    if not grip.covers(cell) or event.button == 1 { return }
    event.stop_propagation()
    (@dragging_pointer, @last_cell) = (event.id, cell)
    on.grab(Press { cell, is_right_button: event.button == 2, has_shift: event.shift })
  }

  fn move(event: PointerEvent) {
    cell = cell_under(event)
    if cell == @last_cell { return }
    @last_cell = cell
    on.point(if cell.is_on_sheet() { cell } else { none })
    if event.id != @dragging_pointer { return }
    @tap_start = none
    on.pull(cell)
  }

  fn lift(event: PointerEvent) {
    if event.id == @dragging_pointer {
      @dragging_pointer = none
      on.release()
    }

    (x, y, cell) = @tap_start.take() else return
    if (event.client_x - x).abs() + (event.client_y - y).abs() < tap_slack { on.tap(cell) }
  }

  fn interrupt() {
    @tap_start = none
    if @dragging_pointer.take() is not none { on.interrupt() }
  }

  // Zoomable captures a pointer that may pan, so only an element outside it hears every one lift.
  <div class="board" on.pointerup={lift(event)} on.pointercancel={interrupt()}>
    <Zoomable label="Zoom and pan" fills={true} wheel_zooms={true} most={5.0}>
      <svg
        id="map"
        viewBox={paper.view_box}
        width={paper.width}
        height={paper.height}
        role="application"
        tabindex="0"
        on.pointerdown={press(event)}
        on.pointermove={move(event)}
        on.pointerleave={
          @last_cell = none
          on.point(none)
        }
        on.keydown.up.prevent={on.arrow((0, -1))}
        on.keydown.down.prevent={on.arrow((0, 1))}
        on.keydown.left.prevent={on.arrow((-1, 0))}
        on.keydown.right.prevent={on.arrow((1, 0))}
        on.contextmenu={event.prevent_default()}
        ...
      >
        children()
      </svg>
    </Zoomable>
  </div>
}

// How many pixels the pointer may stray during a tap.
const tap_slack = 8.0

// The picture keeps its shape, and is centered in an element that may be wider or taller than it.
// Beyond the sheet, this gives the nearest cell of the margin.
fn cell_under(event: PointerEvent) -> Cell {
  cell_pixels = min(event.width / F64(columns + 2), event.height / F64(rows + 2))
  Cell {
    x: index_at((event.x - event.width / 2.0) / cell_pixels, columns),
    y: index_at((event.y - event.height / 2.0) / cell_pixels, rows),
  }
}

fn index_at(cells_from_middle: F64, count: Int) -> Int {
  (cells_from_middle + F64(count) / 2.0).floor().to_int_clamped(-1, count)
}
