// Checks each key against the locked doors.
import ./dungeon { Dungeon }
import ./reach { explore, is_route }
import ./sheet { Cell }
import ./tiles { Lock, Tile }

// The keys to report: those that a party can't get to without first going through their own door.
// A spare key is reported too, even if another one opens the door that it's behind.
pub fn stranded(dungeon: Dungeon) -> List<Cell> {
  claim every cell: Cell {
    result.has(cell) == (dungeon.at(cell) is :key(lock) and not can_fetch(dungeon, cell, lock))
  }

  sheet.cells()
    .filter(cell => dungeon.at(cell) is :key(lock) and not is_fetchable(dungeon, cell, lock))
}

// Whether any route at all leads to the cell without passing a door that has this lock.
pub spec fn can_fetch(dungeon: Dungeon, cell: Cell, lock: Lock) -> Bool {
  any route: List<Cell> {
    is_route(dungeon, [Tile.locked_door(lock)], route) and route.has(cell)
  }
}

fn is_fetchable(dungeon: Dungeon, cell: Cell, lock: Lock) -> Bool {
  claim result == can_fetch(dungeon, cell, lock)

  explore(dungeon, avoided: [:locked_door(lock)]).has(cell)
}

pub type Cause =
  | walled_off  // It couldn't be reached even if every door were open.
  | own_door    // Every way to it goes through its own door.
  | circle      // It's behind another lock, whose key can't be had without this one.
  | other_lock  // It's behind another lock, which never opens.

// Why a stranded key can't be had.
pub fn cause(dungeon: Dungeon, cell: Cell, lock: Lock) -> Cause {
  all_open = unlocked(dungeon, Lock.all)
  others_open = unlocked(dungeon, Lock.all.filter(other => other != lock))
  if not explore(all_open).has(cell) { return :walled_off }
  if not explore(others_open, avoided: [:locked_door(lock)]).has(cell) { return :own_door }
  if explore(unlocked(dungeon, [lock])).has(cell) { :circle } else { :other_lock }
}

fn unlocked(take dungeon: Dungeon, locks: [Lock]) -> Dungeon {
  for lock in locks {
    for cell in dungeon.find(:locked_door(lock)) { dungeon.paint(cell, :door) }
  }

  dungeon
}
