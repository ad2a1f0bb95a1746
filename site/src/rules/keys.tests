import random
import ./helpers { at, scattered }

// A maze of locks, with at most one key for each, as the page would paint it.
fn lock_maze(seed: Int) -> Dungeon {
  locks = [Lock.gold, Lock.ruby, Lock.jade]
  mix = List.filled(3, Tile.floor) + [Tile.rock] + locks.map(lock => Tile.locked_door(lock))
  var dungeon = scattered(seed, 4, mix), dice = random.new(~seed)
  for lock in locks {
    dungeon.paint(Cell { x: dice.below(4), y: dice.below(4) }, :key(lock, :dry))
  }

  dungeon.paint(at("A1"), :entrance)
  dungeon
}

// Whether there's a way to the cell if just these locks are open.
fn has_way(dungeon: Dungeon, to: Cell, open: [Lock]) -> Bool {
  sheet
    .flood(dungeon.find(:entrance), cell => match dungeon.at(cell) {
      :rock => false
      :locked_door(lock) => open.has(lock)
      else => true
    })
    .has(to)
}

// The other keys that a party would collect if it were lent this one.
fn keys_freed_by(dungeon: Dungeon, lent: Lock) -> List<Lock> {
  var held: List<Lock> = [lent]
  for _ in Lock.all {
    held = Lock.all.filter(
      lock => lock == lent or dungeon.find_keys(lock).any(cell => has_way(dungeon, cell, held))
    )
  }

  held.filter(lock => lock != lent)
}

test "the reason that's given for a stranded key is true" (seed: Int) {
  dungeon = lock_maze(seed)
  for lock in Lock.all {
    cell = dungeon.find_keys(lock).first() else continue
    if not stranded(dungeon).has(cell) { continue }
    freed = keys_freed_by(dungeon, lock)
    is_true = match cause(dungeon, cell, lock) {
      :walled_off => not has_way(dungeon, cell, Lock.all)
      :own_door => has_way(dungeon, cell, Lock.all) and not has_way(dungeon, cell, freed)
      :circle => has_way(dungeon, cell, freed)
      :other_lock => has_way(dungeon, cell, Lock.all) and not has_way(dungeon, cell, freed + [lock])
    }

    expect is_true
  }
}

// A slow model: where a party gets to by trying every move again and again, if one lock stays shut.
fn wandered(dungeon: Dungeon, shut: Lock) -> List<Cell> {
  ground = dungeon.cells().filter(cell => dungeon.at(cell) != :rock)
  var reached = dungeon.find(:entrance)
  loop {
    tiles = reached.map(cell => dungeon.at(cell))
    next = ground.filter(to => match dungeon.at(to) {
      :locked_door(lock) if lock == shut or not tiles.has(:key(lock, :dry)) => false
      else => not reached.has(to) and reached.any(from => is_move(dungeon, from, to))
    })

    if next.is_empty() { return reached }
    reached.append(next)
  }
}

fn is_move(dungeon: Dungeon, from: Cell, to: Cell) -> Bool {
  ends = dungeon.at(from).symbol() + dungeon.at(to).symbol()
  match to.level - from.level {
    0 => from.distance(to) == 1
    1 => from.distance(to) == 0 and ends == ">U"
    -1 => from.distance(to) == 0 and ends == "U>"
    else => false
  }
}

test "on three levels, just the keys that can't be had without their own door are stranded" (
  seed: Int,
) {
  locks = [Lock.gold, Lock.ruby]
  mix = [Tile.floor, :rock, :stairs_down, :stairs_down, :stairs_up, :stairs_up]
    + locks.map(lock => Tile.locked_door(lock))
  var dungeon = scattered(seed, 3, mix, levels: 3), dice = random.new(~seed)
  for tile in [Tile.key(:gold, :dry), :key(:ruby, :dry), :entrance] {
    dungeon.paint(Cell { x: dice.below(3), y: dice.below(3), level: dice.below(3) }, tile)
  }

  found = stranded(dungeon)
  for lock in locks {
    for cell in dungeon.find_keys(lock) {
      expect found.has(cell) != wandered(dungeon, lock).has(cell)
    }
  }
}
