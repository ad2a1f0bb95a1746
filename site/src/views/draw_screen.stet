// Where the game master paints the dungeon.
import ../rules/drawing
import ../rules/outline { ground_path }
import ../rules/party { Party }
import ../rules/sheet { Cell }
import ../state/painting
import ../state/session
import ./board { Board }
import ./paper { Paper, RoomNumbers }
import ./toolbox { Toolbox }

pub view DrawScreen() {
  <div class="screen with-tools">
    <Toolbox/>
    <Easel/>
  </div>
}

view Easel() {
  var cursor: Cell? = none
  live ink = drawing.full_map(session.dungeon, Party {})

  <div class="table-top">
    <Board
      aria-label="Map"
      style.cursor={if painting.tool == :pan { "grab" } else { "crosshair" }}
      grip={if painting.tool == :pan { :nowhere } else { :anywhere }}
      on.grab={painting.begin(
        value.cell,
        is_erasing: value.is_right_button,
        is_filling: value.has_shift,
      )}
      on.pull={painting.extend(value)}
      on.release={painting.finish()}
      on.interrupt={session.cancel_drag()}
      on.point={@cursor = value}
    >
      <Paper drawing={@ink}/>
      <RoomNumbers survey={session.findings}/>
      if @cursor is some(cell) { <path class="cursor" d={ground_path([cell])}/> }
    </Board>
    <p class="hint">
      <span><b>"{painting.tool.label}. "</b>{painting.tool.hint}</span>
      <span class="place">{@cursor?.label() else ""}</span>
    </p>
  </div>
}
