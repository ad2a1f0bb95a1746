// Works out where a party can get to, as it collects keys.
import ./dungeon { Dungeon }
import ./sheet { Cell, share_a_side }
import ./stairs { are_joined }
import ./tiles { Lock, Tile }

// A route lists cells in an order in which a party could enter them. The party may go back over
// its tracks, so a cell only has to lead on from some earlier one. It never enters a tile in
// `avoided`.
pub spec fn is_route(dungeon: Dungeon, avoided: [Tile], route: [Cell]) -> Bool {
  every i in 0..route.size { can_enter(dungeon, avoided, route, i, route[i]) }
}

// Whether a party that has been to the first `count` cells of a route can go on to `cell`.
pub spec fn can_enter(
  dungeon: Dungeon,
  avoided: [Tile],
  route: [Cell],
  count: Int,
  cell: Cell,
) -> Bool {
  require 0 <= count <= route.size

  tile = dungeon.at(cell)
  is_near = any j in 0..count { leads_on(dungeon, route[j], cell) }
  has_key = match tile {
    :locked_door(lock) => any j in 0..count { dungeon.at(route[j]).is_key_to(lock) }
    else => true
  }

  tile == :entrance or (is_near and has_key and tile.is_walkable() and not avoided.has(tile))
}

pub spec fn leads_on(dungeon: Dungeon, from: Cell, to: Cell) -> Bool {
  share_a_side(from, to) or are_joined(dungeon, from, to)
}

fn ways_on(dungeon: Dungeon, from: Cell) -> List<Cell> {
  claim every to: Cell { result.has(to) == leads_on(dungeon, from, to) }

  var found = from.neighbors()
  if stairs.other_end(dungeon, from) is some(end) { found.push(end) }
  found
}

pub data Reach {
  route: List<Cell> = [],
  // The keys that were collected, in order.
  keys: List<Lock> = [],
  // How many of those the party had when it first entered each cell.
  stages: Map<Cell, Int> = Map(),
}

pub fn Reach.has(self, cell: Cell) -> Bool { @stages.has(cell) }

// Goes as far as it can from the entrances, picks up one key, and repeats.
pub fn explore(dungeon: Dungeon, avoided: [Tile] = []) -> Reach {
  // A party really could get to each cell that's found.
  claim result.is_sound(dungeon, avoided)

  // No party could get to any other.
  claim every route: List<Cell> {
    if is_route(dungeon, avoided, route) {
      every i in 0..route.size { result.has(route[i]) }
    }
  }

  var reach = Reach {}
  entrances = dungeon.find(:entrance)
  for at, cell in entrances {
    // From the first entrance to the last key, the route is one that a party could really take.
    invariant reach.is_sound(dungeon, avoided)
    invariant every i in 0..at { reach.has(entrances[i]) }

    reach.enter(dungeon, avoided, cell)
  }

  loop {
    // Each key only adds to the route, so it stays a real one that has every entrance.
    invariant reach.is_sound(dungeon, avoided) and reach.has_all_entrances(dungeon)

    reach.spread(dungeon, avoided)
    reach.keys.push(reach.new_key(dungeon) else break)
  }

  prove every route: List<Cell> {
    if is_route(dungeon, avoided, route) {
      every i in 0..route.size { reach.has(route[i]) }
    }
  } by {
    holds_route(dungeon, avoided, reach, route, route.size)
  }

  reach
}

fn is_passable(tile: Tile, avoided: [Tile], keys: [Lock]) -> Bool {
  if tile is :locked_door(lock) and not keys.has(lock) { return false }
  tile.is_walkable() and not avoided.has(tile)
}

// Enters every cell that the keys in hand allow.
fn Reach.spread(edit self, dungeon: Dungeon, avoided: [Tile]) {
  proved require @is_sound(dungeon, avoided)
  claim @is_sound(dungeon, avoided) and @extends(old self)
  claim every i in 0..@route.size { @is_done_with(dungeon, avoided, @route[i]) }

  var next = 0
  while next < @route.size {
    // The route is also the queue, and the cells before `next` lead nowhere new.
    invariant every i in 0..next { @is_done_with(dungeon, avoided, @route[i]) }

    @spread_from(dungeon, avoided, next)
    next += 1
  }
}

fn Reach.spread_from(edit self, dungeon: Dungeon, avoided: [Tile], index: Int) {
  proved require @is_sound(dungeon, avoided) and 0 <= index < @route.size
  claim @is_sound(dungeon, avoided) and @extends(old self)
  claim @is_done_with(dungeon, avoided, @route[index])

  ways = ways_on(dungeon, @route[index])
  for at, cell in ways {
    invariant @is_sound(dungeon, avoided) and @extends(old self)
    invariant every i in 0..at {
      if is_passable(dungeon.at(ways[i]), avoided, @keys) { @has(ways[i]) }
    }

    if is_passable(dungeon.at(cell), avoided, @keys) and not @has(cell) {
      @enter(dungeon, avoided, cell)
    }
  }
}

fn Reach.enter(edit self, dungeon: Dungeon, avoided: [Tile], cell: Cell) {
  proved require @is_sound(dungeon, avoided)
  proved require can_enter(dungeon, avoided, @route, @route.size, cell)
  claim @is_sound(dungeon, avoided) and @extends(old self) and @has(cell)

  @route.push(cell)
  @stages[cell] = @keys.size
}

// A key on the route that hasn't been picked up. One whose door has been found comes first.
fn Reach.new_key(self, dungeon: Dungeon) -> Lock? {
  claim match result {
    some(lock) => any j in 0..@route.size { dungeon.at(@route[j]).is_key_to(lock) }
    none => @has_all_keys(dungeon)
  }

  var spare: Lock? = none
  for cell in @route {
    if dungeon.at(cell) is :key(lock, _) and not @keys.has(lock) {
      if @is_at_door(dungeon, lock) { return lock }
      spare = lock
    }
  }

  spare
}

fn Reach.is_at_door(self, dungeon: Dungeon, lock: Lock) -> Bool {
  dungeon.find(:locked_door(lock)).any(door => door.neighbors().any(cell => @has(cell)))
}

// The route is a real one, and the cells and keys are all from it.
pub spec fn Reach.is_sound(self, dungeon: Dungeon, avoided: [Tile]) -> Bool {
  is_route(dungeon, avoided, @route)
    and (every cell: Cell { @has(cell) == @route.has(cell) })
    and (every lock in @keys {
      any j in 0..@route.size { dungeon.at(@route[j]).is_key_to(lock) }
    })
}

spec fn Reach.extends(self, earlier: Reach) -> Bool {
  @keys == earlier.keys
    and @route.size >= earlier.route.size
    and (every i in 0..earlier.route.size { @route[i] == earlier.route[i] })
    and (every cell: Cell {
      if earlier.has(cell) { @has(cell) }
    })
}

spec fn Reach.has_all_entrances(self, dungeon: Dungeon) -> Bool {
  every cell: Cell {
    if dungeon.at(cell) == :entrance { @has(cell) }
  }
}

spec fn Reach.has_all_keys(self, dungeon: Dungeon) -> Bool {
  every cell in @route {
    if dungeon.at(cell) is :key(lock, _) { @keys.has(lock) }
  }
}

spec fn Reach.is_done_with(self, dungeon: Dungeon, avoided: [Tile], cell: Cell) -> Bool {
  every other: Cell {
    if leads_on(dungeon, cell, other) and is_passable(dungeon.at(other), avoided, @keys) {
      @has(other)
    }
  }
}

// Once there's nothing left to enter or pick up, no route can lead anywhere new.
proof fn holds_route(dungeon: Dungeon, avoided: [Tile], reach: Reach, route: [Cell], count: Int) {
  require every cell: Cell { reach.has(cell) == reach.route.has(cell) }
  require reach.has_all_entrances(dungeon) and reach.has_all_keys(dungeon)
  require every i in 0..reach.route.size { reach.is_done_with(dungeon, avoided, reach.route[i]) }
  require is_route(dungeon, avoided, route) and 0 <= count <= route.size
  claim every i in 0..count { reach.has(route[i]) }

  if count > 0 { holds_route(dungeon, avoided, reach, route, count - 1) }
}
