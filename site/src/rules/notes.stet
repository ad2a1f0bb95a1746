// A room's name and notes, and where they go when the map is repainted.
import ./dungeon { Dungeon }
import ./rooms { Room }
import ./sheet { Cell }

// Rooms are renumbered as the map changes, so a note is pinned to one of its room's cells.
pub data Note {
  cell: Cell,
  name: Text = "",
  text: Text = "",
  // What's left of the room that it was written for. It's empty until that room changes shape.
  home: List<Cell> = [],
  // While it waits for its home to be a room again, this is where that room was.
  lost_room: List<Cell> = [],
}

fn Note.is_waiting(self) -> Bool { not @lost_room.is_empty() }

// A note that's waiting is in no room, even if its home has become the alcove of one.
pub fn Note.is_in(self, room: Room) -> Bool { not @is_waiting() and room.cells.has(@cell) }

// What a stroke did to the rooms of the levels that it touched. One that digs can join rooms, and
// one of rock or doors can part them.
pub data Change {
  dungeon: read Dungeon,
  levels: [Int],
  old_rooms: [Room],
  new_rooms: [Room],
  is_digging: Bool,
}

pub fn repinned(notes: [Note], change: Change) -> List<Note> {
  claim every note in notes {
    if change.dungeon.at(note.cell) != :rock {
      any kept in result { kept.name == note.name and kept.text == note.text }
    }
  }

  // A room whose cells are as they were loses no note.
  claim every note in notes {
    every was in change.old_rooms {
      every now in change.new_rooms {
        if note.is_in(was) and now.cells.same_as(was.cells) { result.has(note) }
      }
    }
  }

  kept = notes.filter_map(note => note.following(change, notes))
  kept.map(note => note.returning(change, kept))
}

// A note goes only to a part of its own room: the one with the most of its home, or failing that,
// the largest. If there's no such part it waits, and it goes when there's nothing left to wait on.
fn Note.following(self, change: Change, notes: [Note]) -> Note? {
  claim match result {
    some(note) => note.name == @name and note.text == @text
    none => change.dungeon.at(@cell) == :rock
  }

  if not change.levels.has(@cell.level) or change.leaves_room_of(self) { return self }
  was = change.old_rooms.first_where(room => @is_in(room))
    else return @waiting(change.dungeon, @home, rest: [], lost: @lost_room)

  (parts, home) = (change.parts_of(was), @home_in(was))
  is_guest = @is_guest(was, parts, notes)
  keeps_home = with_most(parts, home) is not none
    or (is_guest and not open_part(change.dungeon, home).is_empty())
  wanted = if keeps_home { copy home } else { was.cells.keys() }
  if with_most(parts, wanted) is some(room) {
    return @moved_to(room, wanted, stays_home: is_guest or not room.body.has_any(was.cells))
  }

  // An alcove may be what's left of another room, whose note is waiting there already.
  taken = Set.of(notes.filter(note => note.is_waiting()).flat_map(note => copy note.home))
  (own, rest) = (home.filter(cell => not taken.has(cell)), was.cells.difference(taken).keys())
  @waiting(change.dungeon, own, rest: rest, lost: if is_guest { home } else { was.body.keys() })
}

fn Note.home_in(self, room: Room) -> List<Cell> {
  home = @home.filter(cell => room.cells.has(cell))
  if home.is_empty() { room.cells.keys() } else { home }
}

// A guest's room was knocked together with another, so it keeps to its home for when they're
// parted. Either it was a closet's, and is pinned in an alcove, or another note holds the room.
fn Note.is_guest(self, room: Room, parts: [Room], notes: [Note]) -> Bool {
  (@home_in(room) + [@cell]).all(cell => not room.body.has(cell)) or notes.any(other => {
    other != self and other.is_in(room) and with_most(parts, other.home_in(room)) is not none
  })
}

// Its home becomes those of the `cells` that the room has. It's pinned there if it `stays_home`,
// and otherwise in the room's body, so that it isn't taken for a guest.
fn Note.moved_to(self, room: Room, cells: [Cell], stays_home: Bool = false) -> Note {
  home = cells.filter(cell => room.cells.has(cell))
  pins = if stays_home { copy home } else { room.body.keys() }
  Note { ..self, cell: if pins.has(@cell) { @cell } else { pins[0] }, home, lost_room: [] }
}

// Waits on what's left of its home, or failing that, of the rest of the room that it has lost.
fn Note.waiting(self, dungeon: Dungeon, home: [Cell], rest: [Cell], lost: [Cell]) -> Note? {
  own = open_part(dungeon, home)
  left = if own.is_empty() { open_part(dungeon, Set.of(rest + [@cell]).keys()) } else { own }
  cell = if left.has(@cell) { @cell } else { try left.first() }
  Note { ..self, cell, lost_room: Set.of(lost + left).keys(), home: left }
}

// A note that's waiting comes back when some of its home is in a room that stands where its own
// did, or that has just taken in all of its closet. Rock or a door can bring it back only to a
// closet that was no room before, and that no other note has followed.
fn Note.returning(self, change: Change, notes: [Note]) -> Note {
  claim result.name == @name and result.text == @text

  if not @is_waiting() { return self }
  was_outside = not change.old_rooms.any(room => room.cells.has(@cell))
  offered = change.new_rooms.filter(room => {
    is_in_place = @lost_room.any(cell => room.body.has(cell))
      or (was_outside and @lost_room.all(cell => room.cells.has(cell)))
    is_in_place
      and if change.is_digging {
        not is_among(room, change.old_rooms)
      } else {
        not change.old_rooms.any(other => other.body.has_any(room.body))
          and not notes.any(other => other.is_in(room))
      }
  })

  @moved_to(with_most(offered, @home) else return self, @home)
}

fn Change.leaves_room_of(self, note: Note) -> Bool {
  @old_rooms.any(room => note.is_in(room) and is_among(room, @new_rooms))
}

// The rooms that this one has become. What's left of it in another room's alcove doesn't count.
fn Change.parts_of(self, room: Room) -> List<Room> {
  @new_rooms.filter(part => if @is_digging {
    part.cells.has_any(room.body)
  } else {
    part.body.has_any(room.cells) and @source_of(part)?.number == room.number
  })
}

// The room that this one was mostly cut from.
fn Change.source_of(self, part: Room) -> Room? {
  @old_rooms.max_by(room => {
    (part.body.count(cell => room.body.has(cell)), part.body.count(cell => room.cells.has(cell)))
  })
}

fn is_among(room: Room, all_rooms: [Room]) -> Bool {
  all_rooms.any(other => other.cells.same_as(room.cells))
}

// The room that has the most of these cells, or none if no room has any.
fn with_most(all_rooms: [Room], cells: [Cell]) -> Room? {
  all_rooms
    .filter(room => cells.any(cell => room.cells.has(cell)))
    .max_by(room => cells.count(cell => room.cells.has(cell)))
}

fn open_part(dungeon: Dungeon, cells: [Cell]) -> List<Cell> {
  cells.filter(cell => dungeon.at(cell) != :rock)
}
