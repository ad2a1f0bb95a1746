// What a stroke did to the rooms: which it left alone, and what became of the others.
import ./dungeon { Dungeon }
import ./rooms { Room }

// The rooms are those of the levels that the stroke touched, and the dungeon is as it is afterward.
// A stroke that digs can join rooms, and one of rock or doors can part them.
pub data Change {
  dungeon: read Dungeon,
  levels: [Int],
  old_rooms: [Room],
  new_rooms: [Room],
  is_digging: Bool,
}

// Whether this old room still has just the same cells.
pub fn Change.is_untouched(self, was: Room) -> Bool { is_among(was, @new_rooms) }

// Whether no room had just these cells before.
pub fn Change.has_shaped(self, now: Room) -> Bool { not is_among(now, @old_rooms) }

// The rooms that this one has become. What's left of it in another room's alcove doesn't count.
pub fn Change.parts_of(self, room: Room) -> List<Room> {
  @new_rooms.filter(part => if @is_digging {
    part.cells.has_any(room.body)
  } else {
    part.body.has_any(room.cells) and @source_of(part)?.number == room.number
  })
}

// The room that this one was mostly cut from.
fn Change.source_of(self, part: Room) -> Room? {
  @old_rooms.max_by(room => {
    (part.body.count(cell => room.body.has(cell)), part.body.count(cell => room.cells.has(cell)))
  })
}

fn is_among(room: Room, all_rooms: [Room]) -> Bool {
  all_rooms.any(other => other.cells.same_as(room.cells))
}
