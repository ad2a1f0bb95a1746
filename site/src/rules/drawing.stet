// A drawing is all the ink on a map. The view that shows one isn't given the dungeon, so two equal
// drawings look the same.
import ./dungeon { Dungeon, same_tiles_are_found }
import ./frames { Frame, whole_sheet }
import ./outline { Wall, ground_path }
import ./outlook { seeming_tile, seems_solid, seems_walled_in }
import ./party { Party, has_seen_nothing_outside }
import ./secrets { disguise }
import ./sheet { Cell, share_a_side }
import ./stairs { are_joined, has_both_ends }
import ./tiles { Tile }

part lemmas/drawing

pub data Drawing {
  ground: Text,
  water: Text,
  deep_water: Text,
  ripples: Text,
  walls: Text,
  hatching: Text,
  marks: List<Mark>,
}

// A door, a key or any other thing that has a symbol.
pub data Mark {
  cell: Cell,
  tile: Tile,
  // Whether it's a door whose passage runs from left to right.
  is_turned: Bool = false,
  // Whether it's a door that has been opened, or a key that has been taken.
  is_used: Bool = false,
}

// The tiles that need explaining. Only those that are drawn are listed, so a legend gives no hints.
pub fn Drawing.legend(self) -> List<Tile> {
  var tiles = Set.of(@marks.map(mark => mark.tile))
  if not @water.is_empty() { tiles.add(:water) }
  if not @deep_water.is_empty() { tiles.add(:deep_water) }
  tiles.keys().sorted_by(tile => (tile is :key(_, _) | :locked_door(_), tile.noun()))
}

pub fn full_map(dungeon: Dungeon, party: Party, level: Int) -> Drawing {
  ground = sheet.cells(level).filter(cell => dungeon.at(cell) != :rock)
  ink(squares(dungeon, ground), party.trodden)
}

// The frame of every page of the full map.
pub fn full_frame(dungeon: Dungeon) -> Frame {
  spec is_blank = every cell: Cell { dungeon.at(cell) == :rock }
  claim if is_blank { result == whole_sheet }
  claim surrounds_dungeon(result, dungeon)
  claim every other: Frame {
    if not is_blank and surrounds_dungeon(other, dungeon) { result.is_within(other) }
  }

  frames.around(dungeon.cells().filter(cell => dungeon.at(cell) != :rock))
}

spec fn surrounds_dungeon(frame: Frame, dungeon: Dungeon) -> Bool {
  every cell: Cell {
    if dungeon.at(cell) != :rock { frame.surrounds(cell) }
  }
}

// What the party has seen so far. The claim ties it to what's proved of `seen_squares`.
pub fn players_map(dungeon: Dungeon, party: Party, level: Int) -> Drawing {
  claim result == ink(seen_squares(dungeon, party, level), party.trodden)

  ink(seen_squares(dungeon, party, level), party.trodden)
}

// The players' map of the party's level, with the cells that are lit now.
pub data Scene { map: Drawing, light: Text, marker: Cell?, range: Int }

pub fn players_scene(dungeon: Dungeon, party: Party) -> Scene {
  spec own_level = party.level(dungeon)
  claim result.map == players_map(dungeon, party, own_level)
  claim result.light
    == ground_path(sheet.cells(own_level).filter(cell => party.sees(dungeon, cell)))
  claim result.marker == party.place(dungeon) and result.range == party.lamp.range

  disguised = disguise(dungeon, party.found)
  proof disguise_keeps_the_view(dungeon, disguised, party)
  (lit, level) = (party.in_view(disguised), party.level(disguised))
  Scene {
    map: players_map(dungeon, party, level),
    light: ground_path(sheet.cells(level).filter(cell => lit.has(cell))),
    marker: party.place(disguised),
    range: party.lamp.range,
  }
}

// The game master can also look at a level that the party isn't on, where nothing is lit.
pub fn masters_scene(dungeon: Dungeon, party: Party, level: Int) -> Scene {
  if level == party.level(dungeon) { return players_scene(dungeon, party) }
  Scene { map: players_map(dungeon, party, level), light: "", marker: none, range: 0 }
}

// A floor plan to hand out. It has all that's joined to an entrance, by ground or by stairs,
// without a hidden door. It has no keys or treasure, and doesn't say which doors are locked.
pub fn floor_plan(dungeon: Dungeon, party: Party, level: Int) -> Drawing {
  claim result == ink(on_level(plan_squares(dungeon, party.found), level), Set())

  ink(on_level(plan_squares(dungeon, party.found), level), Set())
}

// The frame of every page of the floor plan. It goes round just what's on the plan, since any room
// that it left for the rest would give a secret away.
pub fn plan_frame(dungeon: Dungeon, party: Party) -> Frame {
  spec ground = plan_squares(dungeon, party.found)
  claim every square in ground { result.surrounds(square.cell) }
  claim every other: Frame {
    if not ground.is_empty() and (every square in ground { other.surrounds(square.cell) }) {
      result.is_within(other)
    }
  }

  frames.around(plan_squares(dungeon, party.found).map(square => square.cell))
}

fn on_level(ground: [Square], level: Int) -> List<Square> {
  ground.filter(square => square.cell.level == level)
}

fn plan_squares(dungeon: Dungeon, found: Set<Cell>) -> List<Square> {
  // It has all the entrances, and whatever can be seen to lead on from them.
  claim every cell: Cell {
    if dungeon.at(cell) == :entrance { covers(result, cell) }
  }

  claim every square in result {
    every cell: Cell {
      if share_a_side(square.cell, cell) {
        covers(result, cell) != seems_solid(dungeon, found, cell)
      }
    }
  }

  claim every square in result {
    every cell: Cell {
      if are_joined(dungeon, square.cell, cell) { covers(result, cell) }
    }
  }

  // It has no secret room or level.
  claim every area: Set<Cell> {
    if seems_walled_in(dungeon, found, area)
        and has_both_ends(dungeon, area)
        and has_all_entrances(dungeon, area) {
      every square in result { area.has(square.cell) }
    }
  }

  claim every square in result {
    square.tile == unfurnished(seeming_tile(dungeon, found, square.cell))
      and square.has_seeming_walls(dungeon, found)
  }

  claim every square in result {
    square.tile is not :key(_, _) | :treasure(_) | :locked_door(_)
  }

  disguised = disguise(dungeon, found)
  joined = joined_to_entrances(disguised)
  prove every cell: Cell {
    (disguised.at(cell) == :rock) == seems_solid(dungeon, found, cell)
  }

  bare = disguised.repainted((_, tile) => unfurnished(tile))
  squares(bare, open_cells(disguised, disguised.cells(), joined))
}

fn joined_to_entrances(dungeon: Dungeon) -> Set<Cell> {
  claim has_all_entrances(dungeon, result) and has_no_way_out(dungeon, result)
  claim every area: Set<Cell> {
    if has_all_entrances(dungeon, area) and has_no_way_out(dungeon, area) {
      every cell in result { area.has(cell) }
    }
  }

  sheet.flood(
    dungeon.find(:entrance),
    cell => dungeon.at(cell) != :rock,
    link: cell => stairs.other_end(dungeon, cell),
  )
}

// Whether the area has only real rock around it, and no stairs lead out of it either.
spec fn has_no_way_out(dungeon: Dungeon, area: Set<Cell>) -> Bool {
  has_both_ends(dungeon, area) and every cell in area {
    every other: Cell {
      if share_a_side(cell, other) { area.has(other) or dungeon.at(other) == :rock }
    }
  }
}

spec fn has_all_entrances(dungeon: Dungeon, area: Set<Cell>) -> Bool {
  every cell: Cell {
    if dungeon.at(cell) == :entrance { area.has(cell) }
  }
}

table unfurnished(tile: Tile) -> Tile {
  :key(_, _) or :treasure(_) => tile.emptied()
  :locked_door(_)            => :door
  else                       => tile
}

// All that a map shows of one cell.
data Square { cell: Cell, tile: Tile, walls: List<Wall> }

fn open_cells(dungeon: Dungeon, among: [Cell], shown: Set<Cell>) -> List<Cell> {
  claim every cell: Cell {
    result.has(cell) == (among.has(cell) and shown.has(cell) and dungeon.at(cell) != :rock)
  }

  among.filter(cell => dungeon.at(cell) != :rock and shown.has(cell))
}

fn squares(dungeon: Dungeon, cells: [Cell]) -> List<Square> {
  claim result.size == cells.size
  claim every i, square in result {
    square.cell == cells[i]
      and square.tile == dungeon.at(cells[i])
      and square.walls == outline.walls_around(dungeon, cells[i])
  }

  cells.map(cell => Square {
    cell,
    tile: dungeon.at(cell),
    walls: outline.walls_around(dungeon, cell),
  })
}

// This isn't given the dungeon, so it can't draw anything but these squares.
fn ink(ground: [Square], trodden: Set<Cell>) -> Drawing {
  walls = ground.flat_map(square => square.walls)
  Drawing {
    ground: path_of(ground),
    water: path_of(ground.filter(square => square.tile.has_shallow_water())),
    deep_water: path_of(ground.filter(square => square.tile == :deep_water)),
    ripples: ground.map(square => outline.ripple_path(square.cell, square.tile.emptied())).join(""),
    walls: outline.wall_path(walls),
    hatching: outline.hatching_path(walls),
    marks: ground.filter_map(square => mark_for(square, trodden)),
  }
}

fn path_of(ground: [Square]) -> Text { ground_path(ground.map(square => square.cell)) }

fn mark_for(square: Square, trodden: Set<Cell>) -> Mark? {
  Square { cell, tile, .. } = square
  if not tile.has_symbol() { return none }
  Mark {
    cell,
    tile: tile.on_floor(),
    is_turned: tile.is_door() and square.runs_left_to_right(),
    is_used: (tile.is_door() or tile is :key(_, _)) and trodden.has(cell),
  }
}

// A passage that runs from left to right has its walls above and below. It's enough that most of
// the walls are there, since half of a double door has just one, and a false door has a third
// behind it.
fn Square.runs_left_to_right(self) -> Bool {
  above_or_below = @walls.count(wall => wall.rock.x == @cell.x)
  above_or_below > @walls.size - above_or_below
}

spec fn covers(ground: [Square], cell: Cell) -> Bool {
  any square in ground { square.cell == cell }
}

// Whether it has a wall on just those sides where the players think that there's rock.
spec fn Square.has_seeming_walls(self, dungeon: Dungeon, found: Set<Cell>) -> Bool {
  every wall: Wall {
    @walls.has(wall) == is_seeming_wall(dungeon, found, @cell, wall)
  }
}

spec fn is_seeming_wall(dungeon: Dungeon, found: Set<Cell>, cell: Cell, wall: Wall) -> Bool {
  wall.open == cell and share_a_side(cell, wall.rock) and seems_solid(dungeon, found, wall.rock)
}

// Whether it's the wall of a shut door, opposite ground that the party has seen. An open doorway
// counts as that ground if the party has seen no other beside the door.
spec fn is_behind_shut_door(dungeon: Dungeon, party: Party, wall: Wall) -> Bool {
  door = wall.open
  has_ground = any cell: Cell {
    share_a_side(door, cell) and is_seen_ground(dungeon, party, cell)
  }

  seeming_tile(dungeon, party.found, door).is_door()
    and not party.trodden.has(door)
    and any front: Cell {
      front.level == door.level
        and front.x + wall.rock.x == 2 * door.x
        and front.y + wall.rock.y == 2 * door.y
        and (is_seen_ground(dungeon, party, front)
          or (not has_ground and is_seen_doorway(dungeon, party, front)))
    }
}

spec fn is_seen_ground(dungeon: Dungeon, party: Party, cell: Cell) -> Bool {
  party.has_seen(dungeon, cell) and dungeon.at(cell).is_ground()
}

spec fn is_seen_doorway(dungeon: Dungeon, party: Party, cell: Cell) -> Bool {
  party.has_seen(dungeon, cell)
    and seeming_tile(dungeon, party.found, cell).is_door()
    and party.trodden.has(cell)
}

fn seen_squares(dungeon: Dungeon, party: Party, level: Int) -> List<Square> {
  claim every cell: Cell {
    covers(result, cell)
      == (cell.level == level
        and party.has_seen(dungeon, cell)
        and not seems_solid(dungeon, party.found, cell))
  }

  claim every square in result {
    square.tile == seeming_tile(dungeon, party.found, square.cell) and every wall: Wall {
      square.walls.has(wall)
        == (is_seeming_wall(dungeon, party.found, square.cell, wall)
          and not is_behind_shut_door(dungeon, party, wall))
    }
  }

  disguised = disguise(dungeon, party.found)
  proof disguise_keeps_the_view(dungeon, disguised, party)
  seen = party.seen(disguised)
  prove every wall: Wall {
    is_back_wall(disguised, seen, party.trodden, wall) == is_behind_shut_door(dungeon, party, wall)
  } by {
    disguise_keeps_back_walls(dungeon, disguised, party, seen, wall)
  }

  without_back_walls(
    squares(disguised, open_cells(disguised, sheet.cells(level), seen)),
    disguised,
    seen,
    party.trodden,
  )
}

fn without_back_walls(
  ground: [Square],
  dungeon: Dungeon,
  seen: Set<Cell>,
  trodden: Set<Cell>,
) -> List<Square> {
  claim result.size == ground.size
  claim every i, square in result {
    square.cell == ground[i].cell and square.tile == ground[i].tile and every wall: Wall {
      square.walls.has(wall)
        == (ground[i].walls.has(wall) and not is_back_wall(dungeon, seen, trodden, wall))
    }
  }

  ground.map(square => Square {
    ..square,
    walls: square.walls.filter(wall => not is_back_wall(dungeon, seen, trodden, wall)),
  })
}

// A shut door hides the wall behind it, or the players could tell a false one.
fn is_back_wall(dungeon: Dungeon, seen: Set<Cell>, trodden: Set<Cell>, wall: Wall) -> Bool {
  (door, front) = (wall.open, wall.opposite())
  if not dungeon.at(door).is_door() or trodden.has(door) or not seen.has(front) { return false }
  if dungeon.at(front).is_ground() { return true }

  // Ground comes first, since the open half of a double door isn't in front of the other half.
  has_ground = door.neighbors().any(cell => seen.has(cell) and dungeon.at(cell).is_ground())
  not has_ground and dungeon.at(front).is_door() and trodden.has(front)
}

// Take any dungeon, and a plain one that has rock where its undiscovered secret doors are, and
// bare floor or water where its undiscovered traps are. The players' maps of the two are the same
// in every stroke.
pub proof fn secrets_leave_no_trace(dungeon: Dungeon, plain: Dungeon, party: Party, level: Int) {
  require plain.level_count() == dungeon.level_count()
  require every cell: Cell {
    plain.at(cell) == dungeon.at(cell)
      or (not party.found.has(cell)
        and dungeon.at(cell) == :secret_door
        and plain.at(cell) == :rock)
      or (not party.found.has(cell)
        and dungeon.at(cell) == :trap(:dry)
        and plain.at(cell) == :floor)
      or (not party.found.has(cell)
        and dungeon.at(cell) == :trap(:wet)
        and plain.at(cell) == :water)
  }

  claim players_map(dungeon, party, level) == players_map(plain, party, level)
  claim players_scene(dungeon, party) == players_scene(plain, party)
  claim floor_plan(dungeon, party, level) == floor_plan(plain, party, level)
  claim plan_frame(dungeon, party) == plan_frame(plain, party)

  prove identical(disguise(dungeon, party.found), disguise(plain, party.found))
}

// Take any area that the party can't have left or seen out of, since it has found no way out. The
// players' map has nothing outside it, and so no secret room.
pub proof fn secret_rooms_stay_off_the_map(
  dungeon: Dungeon,
  party: Party,
  area: Set<Cell>,
  level: Int,
) {
  require party.is_confined(dungeon, area)
  claim every square in seen_squares(dungeon, party, level) { area.has(square.cell) }

  has_seen_nothing_outside(party, dungeon, area)
}

// Take any area that has all the entrances, and from which neither ground nor stairs lead out but
// by an undiscovered secret door. The floor plan's frame leaves no room for anything beyond it.
pub proof fn secret_rooms_never_widen_the_frame(
  dungeon: Dungeon,
  party: Party,
  area: Set<Cell>,
  enough: Frame,
) {
  require seems_walled_in(dungeon, party.found, area)
    and has_both_ends(dungeon, area)
    and has_all_entrances(dungeon, area)
  require any cell: Cell { dungeon.at(cell) == :entrance }
  require every cell in area { enough.surrounds(cell) }
  claim plan_frame(dungeon, party).is_within(enough)
}

// Whether the level lies outside an area that has all the entrances, the party and all that it
// remembers, and from which neither ground nor stairs lead out but by an undiscovered secret door.
pub spec fn is_secret_level(dungeon: Dungeon, party: Party, area: Set<Cell>, level: Int) -> Bool {
  party.is_confined(dungeon, area)
    and has_both_ends(dungeon, area)
    and has_all_entrances(dungeon, area)
    and every cell in area { cell.level != level }
}

// Both of the players' maps of such a level are blank, and the party isn't on it.
pub proof fn secret_levels_stay_off_the_maps(
  dungeon: Dungeon,
  party: Party,
  area: Set<Cell>,
  level: Int,
) {
  require is_secret_level(dungeon, party, area, level)
  claim players_map(dungeon, party, level).ground.is_empty()
  claim floor_plan(dungeon, party, level).ground.is_empty()
  claim party.place(dungeon)?.level != level

  secret_rooms_stay_off_the_map(dungeon, party, area, level)
  prove seen_squares(dungeon, party, level).is_empty()
  prove on_level(plan_squares(dungeon, party.found), level).is_empty()
}
