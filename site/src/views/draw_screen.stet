// Where the game master paints the dungeon.
import ../rules/drawing { Mark }
import ../rules/keys
import ../rules/numbers
import ../rules/outline { ground_path }
import ../rules/party { Party }
import ../rules/sheet { Cell }
import ../rules/stairs
import ../state/painting
import ../state/session
import ./board { Board, Press }
import ./level_bar { LevelEditor }
import ./paper { Paper }
import ./report { Report }
import ./room_notes { RoomNotes }
import ./room_numbers { RoomNumbers }
import ./symbols { Symbol, centered_on }
import ./toolbox { Toolbox }

pub view DrawScreen() {
  // A room is chosen by one of its cells, since its number may change.
  var latest_choice: Cell? = none
  live chosen_cell = if @latest_choice?.level == session.level { @latest_choice } else { none }
  live chosen_room = if @chosen_cell is some(cell) { session.findings.room_at(cell) } else { none }

  fn choose(cell: Cell?) {
    @latest_choice = cell
    if cell is some(shown) { session.show_level(shown.level) }
  }

  fn choose_room(number: Int?) {
    choose(number.map(it => numbers.middle(session.findings.rooms[it - 1], session.dungeon)))
  }

  <div class="screen with-tools">
    <Toolbox/>
    <Easel
      chosen={@chosen_room?.cells.keys() else [@chosen_cell].filter_map(cell => cell)}
      on.choose={choose(value)}
    />
    <aside class="panel">
      <Report survey={session.findings} on.show={choose(value)}/>
      <RoomNotes chosen={@chosen_room} on.choose={choose_room(value)}/>
    </aside>
  </div>
}

view Easel(chosen: List<Cell>, on.choose: Cell?) {
  // The cursor keeps its square when the level changes.
  var pointed_at: Cell? = none
  live cursor = @pointed_at.map(cell => cell.on_level(session.level))
  var key_presses = 0
  live ink = drawing.full_map(session.dungeon, Party {}, session.level)
  live awaited = stairs.awaited(session.dungeon, session.level)
  live stranded = keys.stranded(session.findings.dungeon)

  fn begin(press: Press) {
    on.choose(none)
    painting.begin(press.cell, is_erasing: press.is_right_button, is_filling: press.has_shift)
  }

  fn move_cursor(across: Int, down: Int) {
    @key_presses += 1
    middle = Cell { x: sheet.columns / 2, y: sheet.rows / 2, level: session.level }
    next = (@cursor else middle).moved(across, down)
    if not next.is_on_sheet() { return }
    @pointed_at = next
    painting.extend(next)
  }

  fn begin_or_end() {
    if painting.tool == :select { return on.choose(@cursor) }
    if painting.current is not none { return painting.finish() }
    begin(Press { cell: @cursor else return, is_right_button: false, has_shift: false })
    if painting.tool.shape == :single_cell { painting.finish() }
  }

  <div class="table-top">
    <LevelEditor/>
    <Board
      aria-label="Map"
      level={session.level}
      style.cursor={if painting.tool == :select { "grab" } else { "crosshair" }}
      grip={if painting.tool == :select { :nowhere } else { :anywhere }}
      followed={@cursor}
      key_presses={@key_presses}
      on.grab={begin(value)}
      on.pull={painting.extend(value)}
      on.release={painting.finish()}
      on.interrupt={session.cancel_drag()}
      on.tap={on.choose(if value.is_on_sheet() { value } else { none })}
      on.arrow={move_cursor(value.0, value.1)}
      on.keydown.space.prevent={if not event.repeat { begin_or_end() }}
      on.blur={painting.finish()}
      on.point={@pointed_at = value}
    >
      <Paper drawing={@ink}/>
      for (cell, tile) in @awaited key "{tile.noun()} {cell.label()}" {
        <g class="awaited">
          <path class="square" d={ground_path([cell])}/>
          <Symbol mark={Mark { cell, tile }}/>
        </g>
      }
      <path class="chosen" d={ground_path(chosen)}/>
      <RoomNumbers survey={session.findings} level={session.level}/>
      for cell in @stranded.filter(it => it.level == session.level) key cell.label() {
        <circle class="stranded" r="30" transform={centered_on(cell)}/>
      }
      if @cursor is some(cell) { <path class="cursor" d={ground_path([cell])}/> }
    </Board>
    <p class="hint">
      <span><b>"{painting.tool.label}. "</b>{painting.tool.hint}</span>
      <span class="place">
        {painting.current?.measure() else @cursor.map(cell => session.dungeon.label(cell)) else ""}
      </span>
    </p>
  </div>
}
