// The tool that's in hand, and the stroke that it's making.
import ../rules/sheet { Cell }
import ../rules/stroke { Shape, Stroke }
import ../rules/tiles { Lock, Tile }
import ./session

pub table Tool | label: Str    | shortcut: Str | shape: Shape | hint: Str {
  select       | "Select"      | "v"           | :single_cell | "Click a room to write its notes. Zoom in and drag to move the paper."
  room         | "Room"        | "r"           | :rectangle   | "Drag out a rectangle of floor."
  floor        | "Floor"       | "f"           | :freehand    | "Drag to dig a passage or a cave."
  rock         | "Rock"        | "e"           | :freehand    | "Drag to erase, or hold Shift for a rectangle."
  water        | "Water"       | "w"           | :freehand    | "The party can wade through it. Hold Shift for a rectangle."
  deep_water   | "Deep water"  | "q"           | :freehand    | "The party can see across it, but can't cross it."
  entrance     | "Entrance"    | "a"           | :single_cell | "Each one is a way in. The party starts at the topmost."
  stairs_down  | "Stairs down" | "n"           | :single_cell | "They join stairs up on the same square of the level below."
  stairs_up    | "Stairs up"   | "u"           | :single_cell | "They join stairs down on the same square of the level above."
  door         | "Door"        | "d"           | :single_cell | "Put it in a wall or a passage. It blocks sight until it's opened."
  secret_door  | "Secret door" | "s"           | :single_cell | "Put it in a wall. To the players it's rock until they find it."
  locked_door  | "Locked door" | "l"           | :single_cell | "It opens only to the key of its color."
  key          | "Key"         | "k"           | :single_cell | "There's one key of each color, so placing it again moves it."
  trap         | "Trap"        | "t"           | :single_cell | "To the players it's floor, or shallow water, until they find it."
  treasure     | "Treasure"    | "x"           | :single_cell | "Give them a reason to come."
}

pub table tile_for(tool: Tool, lock: Lock) -> Tile? {
  :room or :floor | _ => :floor
  :rock           | _ => :rock
  :water          | _ => :water
  :deep_water     | _ => :deep_water
  :entrance       | _ => :entrance
  :stairs_down    | _ => :stairs_down
  :stairs_up      | _ => :stairs_up
  :door           | _ => :door
  :secret_door    | _ => :secret_door
  :locked_door    | _ => :locked_door(lock)
  :key            | _ => :key(lock, :dry)
  :trap           | _ => :trap(:dry)
  :treasure       | _ => :treasure(:dry)
  :select         | _ => none
}

pub var tool = Tool.room
pub var lock = Lock.gold
var latest: Stroke? = none

pub live current: Stroke? = if session.before_drag is none { none } else { @latest }

pub fn choose_tool(choice: Tool) {
  finish()
  @tool = choice
}

pub fn choose_lock(choice: Lock) {
  @lock = choice
  if @tool != :key { choose_tool(:locked_door) }
}

pub fn begin(cell: Cell, is_erasing: Bool = false, is_filling: Bool = false) {
  used = if is_erasing { Tool.rock } else { @tool }
  tile = tile_for(used, @lock) else return
  shape = if is_filling and used.shape == :freehand { Shape.rectangle } else { used.shape }
  session.begin_drag(cell.level)
  @latest = Stroke(tile, shape, cell)
  extend(cell)
}

// The stroke is painted afresh each time, so that a rectangle can shrink and a door can be moved.
pub fn extend(cell: Cell) {
  var next = copy session.before_drag else return
  var longer = @latest else return
  longer.drag_to(cell)
  next.paint(longer.cells(), longer.tile)
  @latest = longer
  session.drag_to(next)
}

pub fn finish() {
  @latest = none
  session.end_step()
}
