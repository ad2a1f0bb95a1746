// The map on the table. It can be zoomed, and it turns the pointer's events into cells.
import page
import extra/zoomable { Zoom, Zoomable }
import ../rules/frames { whole_sheet }
import ../rules/sheet { Cell, columns, rows }
import ./paper

pub data Press { cell: Cell, is_right_button: Bool, has_shift: Bool }

// Where a press begins a drag. Anywhere else it moves the paper.
pub type Grip = anywhere | near(Cell) | nowhere

// One cell is too small for a finger, so those around it count too.
fn Grip.covers(self, cell: Cell) -> Bool {
  match self {
    :anywhere => cell.is_on_sheet()
    :near(middle) => cell == middle or middle.ring().has(cell)
    :nowhere => false
  }
}

// Each time that `key_presses` changes, the paper moves as far as it takes to show `followed`. It
// doesn't follow the pointer, which would have the paper slide away under it.
pub view Board(
  level: Int,
  grip: Grip,
  children: view(),
  followed: Cell? = none,
  key_presses: Int = 0,
  on.grab: Press,
  on.pull: Cell,
  on.release,
  on.interrupt,
  on.tap: Cell,
  on.point: Cell?,
  on.arrow: (Int, Int),
  ...svg,
) {
  var dragging_pointer: Int? = none
  var tap_start: (F64, F64, Cell)? = none
  var last_cell: Cell? = none
  var zoom = Zoom()

  task follow {
    restart on key_presses

    if @zoom.scale > 1.0 and followed is some(cell) and page.rect(".board") is some(frame) {
      @zoom = showing(@zoom, cell, frame)
    }
  }

  fn press(event: PointerEvent) {
    // A second finger is neither a stroke nor a tap.
    if @dragging_pointer is not none or @tap_start is not none { return interrupt() }
    cell = cell_under(event, level)
    if grip != :anywhere and event.button == 0 {
      @tap_start = (event.client_x, event.client_y, cell)
    }

    if not grip.covers(cell) or event.button == 1 { return }
    event.stop_propagation()
    (@dragging_pointer, @last_cell) = (event.id, cell)
    on.grab(Press { cell, is_right_button: event.button == 2, has_shift: event.shift })
  }

  fn move(event: PointerEvent) {
    cell = cell_under(event, level)
    if cell == @last_cell { return }
    @last_cell = cell
    on.point(if cell.is_on_sheet() { cell } else { none })
    if event.id != @dragging_pointer { return }
    @tap_start = none
    on.pull(cell)
  }

  fn lift(event: PointerEvent) {
    if event.id == @dragging_pointer {
      @dragging_pointer = none
      on.release()
    }

    (x, y, cell) = @tap_start.take() else return
    if (event.client_x - x).abs() + (event.client_y - y).abs() < tap_slack { on.tap(cell) }
  }

  fn interrupt() {
    @tap_start = none
    if @dragging_pointer.take() is not none { on.interrupt() }
  }

  // Zoomable captures a pointer that may pan, so only an element outside it hears every one lift.
  <div class="board" on.pointerup={lift(event)} on.pointercancel={interrupt()}>
    <Zoomable label="Zoom and pan" fills={true} wheel_zooms={true} most={5.0} zoom={edit @zoom}>
      <svg
        id="map"
        viewBox={paper.view_box(whole_sheet)}
        width={paper.width}
        height={paper.height}
        role="application"
        tabindex="0"
        on.pointerdown={press(event)}
        on.pointermove={move(event)}
        on.pointerleave={
          @last_cell = none
          on.point(none)
        }
        on.keydown.up.prevent={on.arrow((0, -1))}
        on.keydown.down.prevent={on.arrow((0, 1))}
        on.keydown.left.prevent={on.arrow((-1, 0))}
        on.keydown.right.prevent={on.arrow((1, 0))}
        on.contextmenu={event.prevent_default()}
        ...
      >
        children()
      </svg>
    </Zoomable>
  </div>
}

// How many pixels the pointer may stray during a tap.
const tap_slack = 8.0

// The picture keeps its shape, and is centered in an element that may be wider or taller than it.
fn cell_size(width: F64, height: F64) -> F64 {
  min(width / F64(columns + 2), height / F64(rows + 2))
}

// Beyond the sheet, this gives the nearest cell of the margin.
fn cell_under(event: PointerEvent, level: Int) -> Cell {
  cell_pixels = cell_size(event.width, event.height)
  Cell {
    x: index_at((event.x - event.width / 2.0) / cell_pixels, columns),
    y: index_at((event.y - event.height / 2.0) / cell_pixels, rows),
    level,
  }
}

fn index_at(cells_from_middle: F64, count: Int) -> Int {
  (cells_from_middle + F64(count) / 2.0).floor().to_int_clamped(-1, count)
}

// The nearest view at the same scale that has the cell in the frame, with the eight around it.
fn showing(zoom: Zoom, cell: Cell, frame: page.Rect) -> Zoom {
  cell_pixels = cell_size(frame.width, frame.height)
  Zoom(
    scale: zoom.scale,
    x: nearest_middle(zoom.x, zoom.scale, cell.x, columns, cell_pixels / frame.width),
    y: nearest_middle(zoom.y, zoom.scale, cell.y, rows, cell_pixels / frame.height),
  )
}

// `middle` and `cell_share` are shares of the element's width or height.
fn nearest_middle(middle: F64, scale: F64, index: Int, count: Int, cell_share: F64) -> F64 {
  place = 0.5 + (F64(index) + 0.5 - F64(count) / 2.0) * cell_share
  leeway = 0.5 / scale - 1.5 * cell_share
  middle.clamp(place - leeway, place + leeway)
}
