// Checks each key against the locked doors.
import ./dungeon { Dungeon }
import ./reach { explore, is_route }
import ./sheet { Cell }
import ./tiles { Lock, Tile }

// The keys to report: those that a party can't get to without first going through their own door.
// A spare key is reported too, even if another one opens the door that it's behind.
pub fn stranded(dungeon: Dungeon) -> List<Cell> {
  claim every cell: Cell {
    result.has(cell) == (dungeon.at(cell) is :key(lock, _) and not can_fetch(dungeon, cell, lock))
  }

  dungeon.cells()
    .filter(cell => dungeon.at(cell) is :key(lock, _) and not is_fetchable(dungeon, cell, lock))
}

// Whether any route at all leads to the cell without passing a door that has this lock.
pub spec fn can_fetch(dungeon: Dungeon, cell: Cell, lock: Lock) -> Bool {
  any route: List<Cell> {
    is_route(dungeon, [Tile.locked_door(lock)], route) and route.has(cell)
  }
}

fn is_fetchable(dungeon: Dungeon, cell: Cell, lock: Lock) -> Bool {
  claim result == can_fetch(dungeon, cell, lock)

  explore(dungeon, avoided: [:locked_door(lock)]).has(cell)
}

pub type Cause =
  | walled_off  // It couldn't be reached even if every door were open.
  | own_door    // Every way to it that could ever open goes through its own door.
  | circle      // It's behind another lock, whose key can't be had without this one.
  | other_lock  // It's behind another lock, which never opens.

// Why a stranded key can't be had.
pub fn cause(dungeon: Dungeon, cell: Cell, lock: Lock) -> Cause {
  if not explore(unlocked(dungeon, Lock.all)).has(cell) { return :walled_off }
  if not has_way_round(dungeon, cell, lock, Lock.all) { return :own_door }
  with_key = explore(unlocked(dungeon, [lock]))
  if not with_key.has(cell) { return :other_lock }
  if has_way_round(dungeon, cell, lock, with_key.keys) { :circle } else { :own_door }
}

// Whether a party that held these keys could get to the cell without opening this lock.
fn has_way_round(dungeon: Dungeon, cell: Cell, lock: Lock, held: [Lock]) -> Bool {
  is_fetchable(unlocked(dungeon, held.filter(other => other != lock)), cell, lock)
}

fn unlocked(take dungeon: Dungeon, locks: [Lock]) -> Dungeon {
  for lock in locks {
    for cell in dungeon.find(:locked_door(lock)) { dungeon.paint(cell, :door) }
  }

  dungeon
}
