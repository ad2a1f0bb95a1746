// The layers of a map's picture. They go inside an <svg> whose viewBox is `view_box`.
import ../rules/drawing { Drawing }
import ../rules/outline { unit }
import ../rules/sheet { columns, rows }
import ../rules/survey { Survey }
import ./symbols { Symbol, centered_on }

// The picture has a margin of one cell, for the names of the rows and columns.
pub const width = (columns + 2) * unit
pub const height = (rows + 2) * unit
pub const view_box: Text = "{-unit} {-unit} {width} {height}"

const grid_lines: Text = List.filled_by(columns + 1, x => "M{x * unit} 0v{rows * unit}").join("")
  + List.filled_by(rows + 1, y => "M0 {y * unit}h{columns * unit}").join("")

// Any children go over the walls, and under the symbols.
pub view Paper(drawing: Drawing, children: view()) {
  <g class="drawing">
    <rect class="paper" x={-unit} y={-unit} width={width} height={height}/>
    <path class="shade" d={drawing.walls}/>
    <path class="hatching" d={drawing.hatching}/>
    <path class="ground" d={drawing.ground}/>
    <path class="water" d={drawing.water}/>
    <path class="deep-water" d={drawing.deep_water}/>
    <path class="ripples" d={drawing.ripples}/>
    <path class="grid" d={grid_lines}/>
    <path class="walls" d={drawing.walls}/>
    children()
    for mark in drawing.marks key mark.cell.label() { <Symbol mark={mark}/> }
    <Margins/>
  </g>
}

view Margins() {
  <g class="margins">
    for x in 0..columns {
      <text x={x * unit + unit / 2} y={-unit / 2}>"{x + 1}"</text>
    }
    for y in 0..rows {
      <text x={-unit / 2} y={y * unit + unit / 2}>{sheet.row_letter(y)}</text>
    }
  </g>
}

pub view RoomNumbers(survey: Survey, level: Int) {
  for room in survey.rooms {
    if room.level != level { continue }
    <g
      class="room-number"
      class.unreached={survey.stage_of(room) is none}
      transform={centered_on(room.middle(survey.dungeon))}
    >
      <circle r="17"/>
      <text>"{room.number}"</text>
    </g>
  }
}
