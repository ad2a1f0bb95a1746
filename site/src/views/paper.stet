// The layers of a map's picture. They go inside an <svg> whose viewBox is `view_box(frame)`.
import ../rules/drawing { Drawing }
import ../rules/frames { Frame, whole_sheet }
import ../rules/outline { unit }
import ../rules/sheet
import ./symbols { Symbol }

// The picture has a margin of one cell, for the names of the rows and columns.
pub fn cells_across(frame: Frame) -> Int { frame.column_count() + 2 }

fn cells_down(frame: Frame) -> Int { frame.row_count() + 2 }

pub fn view_box(frame: Frame) -> Text {
  (x, y) = ((frame.left - 1) * unit, (frame.top - 1) * unit)
  "{x} {y} {cells_across(frame) * unit} {cells_down(frame) * unit}"
}

// The size of the whole sheet's picture.
pub const width = cells_across(whole_sheet) * unit
pub const height = cells_down(whole_sheet) * unit

fn grid_lines(frame: Frame) -> Text {
  (left, top) = (frame.left * unit, frame.top * unit)
  (columns, rows) = (frame.column_count(), frame.row_count())
  List.filled_by(columns + 1, x => "M{left + x * unit} {top}v{rows * unit}").join("")
    + List.filled_by(rows + 1, y => "M{left} {top + y * unit}h{columns * unit}").join("")
}

// Any children go over the walls, and under the symbols.
pub view Paper(drawing: Drawing, children: view(), frame: Frame = whole_sheet) {
  <g class="drawing">
    <rect
      class="paper"
      x={(frame.left - 1) * unit}
      y={(frame.top - 1) * unit}
      width={cells_across(frame) * unit}
      height={cells_down(frame) * unit}
    />
    <path class="shade" d={drawing.walls}/>
    <path class="hatching" d={drawing.hatching}/>
    <path class="ground" d={drawing.ground}/>
    <path class="water" d={drawing.water}/>
    <path class="deep-water" d={drawing.deep_water}/>
    <path class="ripples" d={drawing.ripples}/>
    <path class="grid" d={grid_lines(frame)}/>
    <path class="walls" d={drawing.walls}/>
    children()
    for mark in drawing.marks key mark.cell.label() { <Symbol mark={mark}/> }
    <Margins frame={frame}/>
  </g>
}

view Margins(frame: Frame) {
  <g class="margins">
    for x in frame.left..=frame.right {
      <text x={x * unit + unit / 2} y={frame.top * unit - unit / 2}>"{x + 1}"</text>
    }
    for y in frame.top..=frame.bottom {
      <text x={frame.left * unit - unit / 2} y={y * unit + unit / 2}>{sheet.row_letter(y)}</text>
    }
  </g>
}
