import random
import ./helpers { at, scattered }

// A maze of locks, with at most one key for each, as the page would paint it.
fn lock_maze(seed: Int) -> Dungeon {
  locks = [Lock.gold, Lock.ruby, Lock.jade]
  mix = List.filled(3, Tile.floor) + [Tile.rock] + locks.map(lock => Tile.locked_door(lock))
  var dungeon = scattered(seed, 4, mix), dice = random.new(~seed)
  for lock in locks {
    dungeon.paint(Cell { x: dice.below(4), y: dice.below(4) }, :key(lock, :dry))
  }

  dungeon.paint(at("A1"), :entrance)
  dungeon
}

// Whether there's a way to the cell if just these locks are open.
fn has_way(dungeon: Dungeon, to: Cell, open: [Lock]) -> Bool {
  sheet
    .flood(dungeon.find(:entrance), cell => match dungeon.at(cell) {
      :rock => false
      :locked_door(lock) => open.has(lock)
      else => true
    })
    .has(to)
}

// The other keys that a party would collect if it were lent this one.
fn keys_freed_by(dungeon: Dungeon, lent: Lock) -> List<Lock> {
  var held: List<Lock> = [lent]
  for _ in Lock.all {
    held = Lock.all.filter(
      lock => lock == lent or dungeon.find_keys(lock).any(cell => has_way(dungeon, cell, held))
    )
  }

  held.filter(lock => lock != lent)
}

test "the reason that's given for a stranded key is true" (seed: Int) {
  dungeon = lock_maze(seed)
  for lock in Lock.all {
    cell = dungeon.find_keys(lock).first() else continue
    if not stranded(dungeon).has(cell) { continue }
    freed = keys_freed_by(dungeon, lock)
    is_true = match cause(dungeon, cell, lock) {
      :walled_off => not has_way(dungeon, cell, Lock.all)
      :own_door => has_way(dungeon, cell, Lock.all) and not has_way(dungeon, cell, freed)
      :circle => has_way(dungeon, cell, freed)
      :other_lock => has_way(dungeon, cell, Lock.all) and not has_way(dungeon, cell, freed + [lock])
    }

    expect is_true
  }
}
