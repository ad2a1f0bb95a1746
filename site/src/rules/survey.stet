// All that the page works out about a dungeon for its game master.
import ./dungeon { Dungeon }
import ./reach { Reach, explore }
import ./rooms { Room }
import ./sheet { Cell }
import ./tiles { Lock }

pub type Survey {
  pub readonly dungeon: Dungeon,
  pub readonly rooms: List<Room>,
  pub readonly reach: Reach,
  // What a party can reach if it never finds a secret door.
  pub readonly plain_reach: Reach,
  // What it can reach without each of the keys that it collects.
  reach_without: Map<Lock, Reach>,
}

pub fn Survey.new(dungeon: Dungeon) -> Survey {
  claim identical(result.dungeon, dungeon)

  full_reach = explore(dungeon)
  Survey {
    dungeon,
    rooms: rooms.find(dungeon),
    reach: full_reach,
    plain_reach: explore(dungeon, avoided: [:secret_door]),
    reach_without: Map.of(full_reach.keys, lock => (lock, explore(dungeon, [:locked_door(lock)]))),
  }
}

pub fn Survey.room_at(self, cell: Cell) -> Room? {
  @rooms.first_where(room => room.cells.has(cell))
}

// How many keys have been collected when the room is first entered, or none if it never is. An
// alcove doesn't count, since there may be deep water between it and the room.
fn entry_stage(within: Reach, room: Room) -> Int? {
  room.body.filter_map(cell => within.stages.get(cell)).min()
}

pub fn Survey.stage_of(self, room: Room) -> Int? { entry_stage(@reach, room) }

pub fn Survey.has_plain_way_to(self, room: Room) -> Bool {
  entry_stage(@plain_reach, room) is not none
}

// The keys without which the room can't be reached, in the order that they're collected.
pub fn Survey.keys_needed(self, room: Room) -> List<Lock> {
  @reach.keys.filter(lock => entry_stage(@reach_without[lock], room) is none)
}

// The rooms that open up when a key is collected. The first stage needs no key.
pub data Stage { lock: Lock?, rooms: List<Int> }

pub fn Survey.stages(self) -> List<Stage> {
  List.filled_by(@reach.keys.size + 1, stage => Stage {
    lock: if stage == 0 { none } else { @reach.keys[stage - 1] },
    rooms: @rooms_at_stage(stage),
  })
}

pub fn Survey.unreached_rooms(self) -> List<Int> { @rooms_at_stage(none) }

fn Survey.rooms_at_stage(self, stage: Int?) -> List<Int> {
  @rooms.filter(room => @stage_of(room) == stage).map(room => room.number)
}
