// A drawing is all the ink on a map. The view that shows one isn't given the dungeon, so two equal
// drawings look the same.
import ./dungeon { Dungeon }
import ./outline { ground_path }
import ./party { Party }
import ./secrets { disguise }
import ./sheet { Cell }
import ./tiles { Tile }

pub data Drawing {
  ground: Text,
  water: Text,
  deep_water: Text,
  ripples: Text,
  walls: Text,
  hatching: Text,
  marks: List<Mark>,
}

// A door, a key or any other thing that has a symbol.
pub data Mark {
  cell: Cell,
  tile: Tile,
  // Whether it's a door whose passage runs from left to right.
  is_turned: Bool = false,
  // Whether it's a door that has been opened, or a key that has been taken.
  is_used: Bool = false,
}

// The tiles that need explaining. Only those that are drawn are listed, so a legend gives no hints.
pub fn Drawing.legend(self) -> List<Tile> {
  var tiles = Set.of(@marks.map(mark => mark.tile))
  if not @water.is_empty() { tiles.add(:water) }
  if not @deep_water.is_empty() { tiles.add(:deep_water) }
  tiles.keys().sorted_by(tile => (tile is :key(_) | :locked_door(_), tile.noun()))
}

pub fn full_map(dungeon: Dungeon, party: Party) -> Drawing {
  draw(dungeon, Set.of(sheet.cells()), party.trodden)
}

// What the party has seen so far.
pub fn players_map(dungeon: Dungeon, party: Party) -> Drawing {
  disguised = disguise(dungeon, party.found)
  draw(disguised, party.seen(disguised), party.trodden)
}

// The players' map in play, with the cells that are lit now.
pub data Scene { map: Drawing, light: Text, marker: Cell?, range: Int }

pub fn players_scene(dungeon: Dungeon, party: Party) -> Scene {
  disguised = disguise(dungeon, party.found)
  Scene {
    map: players_map(dungeon, party),
    light: ground_path(party.in_view(disguised).keys()),
    marker: party.place(disguised),
    range: party.lamp.range,
  }
}

// A floor plan to hand out. It has all that's joined to the stairs without a hidden door, but no
// keys or treasure, and doesn't say which doors are locked.
pub fn floor_plan(dungeon: Dungeon, party: Party) -> Drawing {
  bare_plan(disguise(dungeon, party.found))
}

fn bare_plan(dungeon: Dungeon) -> Drawing {
  joined = sheet.flood(dungeon.find(:stairs), cell => dungeon.at(cell) != :rock)
  draw(dungeon.repainted((_, tile) => unfurnished(tile)), joined, Set())
}

table unfurnished(tile: Tile) -> Tile {
  :key(_) or :treasure => :floor
  :locked_door(_)      => :door
  else                 => tile
}

fn draw(dungeon: Dungeon, shown: Set<Cell>, trodden: Set<Cell>) -> Drawing {
  ground = sheet.cells().filter(cell => dungeon.at(cell) != :rock and shown.has(cell))
  walls = outline.walls_around(dungeon, ground)
  Drawing {
    ground: ground_path(ground),
    water: ground_path(ground.filter(cell => dungeon.at(cell) == :water)),
    deep_water: ground_path(ground.filter(cell => dungeon.at(cell) == :deep_water)),
    ripples: ground.map(cell => outline.ripple_path(cell, dungeon.at(cell))).join(""),
    walls: outline.wall_path(walls),
    hatching: outline.hatching_path(walls),
    marks: ground.filter_map(cell => mark_at(dungeon, cell, trodden)),
  }
}

fn mark_at(dungeon: Dungeon, cell: Cell, trodden: Set<Cell>) -> Mark? {
  tile = dungeon.at(cell)
  if tile is :floor | :water | :deep_water { return none }
  jambs = cell.neighbors().filter(other => dungeon.at(other) == :rock)
  Mark {
    cell,
    tile,
    is_turned: tile.is_door() and 2 * jambs.count(jamb => jamb.x == cell.x) > jambs.size,
    is_used: (tile.is_door() or tile is :key(_)) and trodden.has(cell),
  }
}

// Take any dungeon, and a plain one that has rock where its undiscovered secret doors are, and
// floor where its undiscovered traps are. The players' maps of the two are the same in every
// stroke.
pub proof fn secrets_leave_no_trace(dungeon: Dungeon, plain: Dungeon, party: Party) {
  require every cell: Cell {
    plain.at(cell) == dungeon.at(cell)
      or (not party.found.has(cell)
        and dungeon.at(cell) == :secret_door
        and plain.at(cell) == :rock)
      or (not party.found.has(cell) and dungeon.at(cell) == :trap and plain.at(cell) == :floor)
  }

  claim players_map(dungeon, party) == players_map(plain, party)
  claim players_scene(dungeon, party) == players_scene(plain, party)
  claim floor_plan(dungeon, party) == floor_plan(plain, party)

  prove identical(disguise(dungeon, party.found), disguise(plain, party.found))
}
