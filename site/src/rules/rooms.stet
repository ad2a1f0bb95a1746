// Finds a dungeon's rooms. A room is ground that's at least two cells wide each way, and it ends at
// doors and at passages that are one cell wide.
import ./dungeon { Dungeon }
import ./sheet { Cell }

// Narrow ground of up to this many cells may be an alcove or a closet. Any more is a passage.
const largest_nook = 3

// `body` is the room without its alcoves. `across` and `down` count the columns and rows of that.
pub data Room {
  key number: Int,
  level: Int,
  cells: Set<Cell>,
  body: Set<Cell>,
  across: Int,
  down: Int,
}

// The rooms, numbered from 1 in reading order, and on from one level to the next.
pub fn find(dungeon: Dungeon) -> List<Room> {
  var found = List<Room>()
  for level in 0..dungeon.level_count() {
    found.append(find_on(dungeon, level, first_number: found.size + 1))
  }

  found
}

pub fn find_on(dungeon: Dungeon, level: Int, first_number: Int = 1) -> List<Room> {
  ground = sheet.cells(level).filter(cell => dungeon.at(cell).is_ground())
  wide = Set.of(ground.filter(cell => is_wide(dungeon, cell)))
  var areas = patches(wide)
  for patch in patches(Set.of(ground).difference(wide)) {
    if patch.size <= largest_nook { add_nook(dungeon, edit areas, patch) }
  }

  areas.sort_by(area => area.map(cell => (cell.y, cell.x)).sorted()[0])
  List.filled_by(areas.size, index => measured(first_number + index, level, areas[index], wide))
}

fn measured(number: Int, level: Int, cells: Set<Cell>, wide: Set<Cell>) -> Room {
  body = if cells.has_any(wide) { cells.intersection(wide) } else { copy cells }
  (xs, ys) = (Set.of(body.map(cell => cell.x)), Set.of(body.map(cell => cell.y)))
  Room { number, level, cells, body, across: xs.size, down: ys.size }
}

// Whether a cell is in a two-by-two block of ground. A pillar counts, so that it splits no hall.
fn is_wide(dungeon: Dungeon, cell: Cell) -> Bool {
  [(-1, -1), (1, -1), (1, 1), (-1, 1)].any(((across, down)) => {
    block = [cell.moved(across, 0), cell.moved(0, down), cell.moved(across, down)]
    block.all(other => dungeon.at(other).is_ground() or is_pillar(dungeon, other))
  })
}

fn is_pillar(dungeon: Dungeon, cell: Cell) -> Bool {
  cell.ring().all(other => dungeon.at(other).is_ground())
}

// Splits cells into groups that are joined side to side.
fn patches(cells: Set<Cell>) -> List<Set<Cell>> {
  var found = List<Set<Cell>>(), grouped = Set<Cell>()
  for cell in cells {
    if grouped.has(cell) { continue }
    patch = sheet.flood([cell], other => cells.has(other))
    grouped.add_all(patch)
    found.push(patch)
  }

  found
}

// A nook that opens into just one room is an alcove of that room. One that's shut off by a single
// door is a closet, and a room of its own.
fn add_nook(dungeon: Dungeon, edit areas: List<Set<Cell>>, nook: Set<Cell>) {
  edge = border(nook)
  if areas.count(area => area.has_any(edge)) > 1 { return }
  if areas.find_where(area => area.has_any(edge)) is some(index) {
    areas[index].add_all(nook)
  } else if edge.count(cell => dungeon.at(cell).is_door()) == 1 {
    areas.push(nook)
  }
}

// The cells outside an area that share a side with it.
pub fn border(area: Set<Cell>) -> Set<Cell> {
  Set.of(area.keys().flat_map(cell => cell.neighbors())).difference(area)
}
