// Where the game master paints the dungeon.
import ../rules/drawing
import ../rules/keys
import ../rules/outline { ground_path }
import ../rules/party { Party }
import ../rules/sheet { Cell }
import ../state/painting
import ../state/session
import ./board { Board, Press }
import ./paper { Paper, RoomNumbers }
import ./report { Report }
import ./room_notes { RoomNotes }
import ./symbols { centered_on }
import ./toolbox { Toolbox }

pub view DrawScreen() {
  // A room is chosen by one of its cells, since its number may change.
  var chosen_cell: Cell? = none
  live chosen_room = if @chosen_cell is some(cell) { session.findings.room_at(cell) } else { none }

  fn choose_room(number: Int?) {
    @chosen_cell = number.map(it => session.findings.rooms[it - 1].middle(session.dungeon))
  }

  <div class="screen with-tools">
    <Toolbox/>
    <Easel
      chosen={@chosen_room?.cells.keys() else [@chosen_cell].filter_map(cell => cell)}
      on.choose={@chosen_cell = value}
    />
    <aside class="panel">
      <Report survey={session.findings} on.show={@chosen_cell = value}/>
      <RoomNotes chosen={@chosen_room} on.choose={choose_room(value)}/>
    </aside>
  </div>
}

view Easel(chosen: List<Cell>, on.choose: Cell?) {
  var cursor: Cell? = none
  var key_presses = 0
  live ink = drawing.full_map(session.dungeon, Party {}, 0)
  live stranded = keys.stranded(session.findings.dungeon)

  fn begin(press: Press) {
    on.choose(none)
    painting.begin(press.cell, is_erasing: press.is_right_button, is_filling: press.has_shift)
  }

  fn move_cursor(across: Int, down: Int) {
    @key_presses += 1
    next = (@cursor else Cell { x: sheet.columns / 2, y: sheet.rows / 2 }).moved(across, down)
    if not next.is_on_sheet() { return }
    @cursor = next
    painting.extend(next)
  }

  fn begin_or_end() {
    if painting.tool == :select { return on.choose(@cursor) }
    if painting.current is not none { return painting.finish() }
    begin(Press { cell: @cursor else return, is_right_button: false, has_shift: false })
    if painting.tool.shape == :single_cell { painting.finish() }
  }

  <div class="table-top">
    <Board
      aria-label="Map"
      style.cursor={if painting.tool == :select { "grab" } else { "crosshair" }}
      grip={if painting.tool == :select { :nowhere } else { :anywhere }}
      followed={@cursor}
      key_presses={@key_presses}
      on.grab={begin(value)}
      on.pull={painting.extend(value)}
      on.release={painting.finish()}
      on.interrupt={session.cancel_drag()}
      on.tap={on.choose(if value.is_on_sheet() { value } else { none })}
      on.arrow={move_cursor(value.0, value.1)}
      on.keydown.space.prevent={if not event.repeat { begin_or_end() }}
      on.blur={painting.finish()}
      on.point={@cursor = value}
    >
      <Paper drawing={@ink}/>
      <path class="chosen" d={ground_path(chosen)}/>
      <RoomNumbers survey={session.findings}/>
      for cell in @stranded key cell.label() {
        <circle class="stranded" r="30" transform={centered_on(cell)}/>
      }
      if @cursor is some(cell) { <path class="cursor" d={ground_path([cell])}/> }
    </Board>
    <p class="hint">
      <span><b>"{painting.tool.label}. "</b>{painting.tool.hint}</span>
      <span class="place">{painting.current?.measure() else @cursor?.label() else ""}</span>
    </p>
  </div>
}
