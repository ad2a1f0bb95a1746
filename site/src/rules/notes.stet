// A room's name and notes, and where they go when the map is repainted.
import ./changes { Change }
import ./dungeon { Dungeon }
import ./rooms { Room }
import ./sheet { Cell }

// This is the form in which a note is saved. `state` says what its two lists amount to.
pub data Note {
  // Rooms are renumbered as the map changes, so a note is pinned to one of its room's cells.
  cell: Cell,
  name: Text = "",
  text: Text = "",
  // What's left of the room that it was written for.
  home: List<Cell> = [],
  // Where that room was, when it stopped being one.
  lost_room: List<Cell> = [],
}

type State =
  | as_written  // Its room hasn't changed shape, so all of that is its home. Both lists are empty.
  | followed    // It has followed its room, which may now have more than its `home`.
  | waiting     // It's in no room, and waits on its `home` for one to stand at its `lost_room`.

fn Note.state(self) -> State {
  if not @lost_room.is_empty() { return :waiting }
  if @home.is_empty() { :as_written } else { :followed }
}

// A note that's waiting is in no room, even if its home has become the alcove of one.
pub fn Note.is_in(self, room: Room) -> Bool { @state() != :waiting and room.cells.has(@cell) }

// The home of a note that's in this room. An earlier version could leave a `home` outside the room,
// and then it's the whole room, as for a note that's as it was written.
fn Note.home_in(self, room: Room) -> List<Cell> {
  home = @home.filter(cell => room.cells.has(cell))
  if @state() == :followed and not home.is_empty() { home } else { room.cells.keys() }
}

// What a note is to the room that it's in.
type Role =
  | host   // The room is its own, so it stays with whatever that becomes.
  | guest  // Its own was joined to this one, so it keeps to its home for when they're parted.

// A role isn't saved, so it's worked out at each stroke. `moved_to` pins a host in the room's body
// and a guest at its home, which is how an alcove tells them apart.
fn Note.role_in(self, room: Room, parts: [Room], notes: [Note]) -> Role {
  if @is_all_in_alcove_of(room) or @shares(room, parts, notes) { :guest } else { :host }
}

// A closet's note is like this once the closet has been knocked through. Another note's home may
// have shrunk to an alcove too, but its pin is still in the room's body.
fn Note.is_all_in_alcove_of(self, room: Room) -> Bool {
  not room.body.has(@cell) and not @home_in(room).any(cell => room.body.has(cell))
}

// Whether the room has another note, some of whose home is in one of the room's parts.
fn Note.shares(self, room: Room, parts: [Room], notes: [Note]) -> Bool {
  notes.any(other => {
    other != self and other.is_in(room) and with_most(parts, other.home_in(room)) is not none
  })
}

// First each note follows its room or waits, and then those that are waiting may come back.
pub fn repinned(notes: [Note], change: Change) -> List<Note> {
  claim every note in notes {
    if change.dungeon.at(note.cell) != :rock {
      any kept in result { kept.name == note.name and kept.text == note.text }
    }
  }

  // A room whose cells are as they were loses no note.
  claim every note in notes {
    every was in change.old_rooms {
      every now in change.new_rooms {
        if note.is_in(was) and now.cells.same_as(was.cells) { result.has(note) }
      }
    }
  }

  kept = notes.filter_map(note => note.following(change, notes))
  kept.map(note => note.returning(change, kept))
}

// Where a stroke leaves the note, by README.md's rules. It's none if it has nothing to wait on.
fn Note.following(self, change: Change, notes: [Note]) -> Note? {
  claim match result {
    some(note) => note.name == @name and note.text == @text
    none => change.dungeon.at(@cell) == :rock
  }

  if @is_untouched_by(change) { return self }

  // One that's in no room goes on waiting.
  was = change.old_rooms.first_where(room => @is_in(room))
    else return @waiting(change.dungeon, @home, or_else: [], lost: @lost_room)

  (parts, home) = (change.parts_of(was), @home_in(was))
  role = @role_in(was, parts, notes)

  // It goes to the part that has the most of its home.
  if with_most(parts, home) is some(part) { return @followed_to(part, home, was, role) }

  // Failing that, a guest waits on its home, if any of that is left.
  if role == :guest and not open_part(change.dungeon, home).is_empty() {
    return @starting_to_wait(was, role, change.dungeon, notes)
  }

  // Any other note stays with the largest part, and all of that is its home from now on.
  whole = was.cells.keys()
  if with_most(parts, whole) is some(part) { return @followed_to(part, whole, was, role) }

  // With no part to go to, it waits.
  @starting_to_wait(was, role, change.dungeon, notes)
}

fn Note.is_untouched_by(self, change: Change) -> Bool {
  not change.levels.has(@cell.level)
    or change.old_rooms.any(room => @is_in(room) and change.is_untouched(room))
}

// If all of the room that it `was` in has become an alcove, the note is a guest from now on.
fn Note.followed_to(self, part: Room, home: [Cell], was: Room, role: Role) -> Note {
  @moved_to(part, home, if part.body.has_any(was.cells) { role } else { :guest })
}

// Its home becomes as much of `home` as the room has.
fn Note.moved_to(self, room: Room, home: [Cell], role: Role) -> Note {
  left = home.filter(cell => room.cells.has(cell))
  pins = match role {
    :host => room.body.keys()
    :guest => copy left
  }

  Note { ..self, cell: if pins.has(@cell) { @cell } else { pins[0] }, home: left, lost_room: [] }
}

// It waits on what's left of its home, or failing that, of the room that it `was` in.
fn Note.starting_to_wait(self, was: Room, role: Role, dungeon: Dungeon, notes: [Note]) -> Note? {
  // An alcove may be what's left of another room, whose note is waiting there already.
  awaited = Set.of(notes.filter(note => note.state() == :waiting).flat_map(note => copy note.home))
  own = @home_in(was).filter(cell => not awaited.has(cell))
  lost = match role {
    :host => was.body.keys()
    :guest => @home_in(was)
  }

  @waiting(dungeon, own, or_else: was.cells.difference(awaited).keys(), lost: lost)
}

// Waits on what's left of `cells`, or failing that, of `or_else` and its pin. It's none if all of
// those are rock.
fn Note.waiting(self, dungeon: Dungeon, cells: [Cell], or_else: [Cell], lost: [Cell]) -> Note? {
  left = open_part(dungeon, cells)
  home = if left.is_empty() { open_part(dungeon, Set.of(or_else + [@cell]).keys()) } else { left }
  cell = if home.has(@cell) { @cell } else { try home.first() }
  Note { ..self, cell, home, lost_room: Set.of(lost + home).keys() }
}

// A note that's waiting comes back in the room that has the most of its home, of those that stand
// in its own room's place and that the stroke has made.
fn Note.returning(self, change: Change, notes: [Note]) -> Note {
  claim result.name == @name and result.text == @text

  if @state() != :waiting { return self }
  was_outside = not change.old_rooms.any(room => room.cells.has(@cell))
  offered = change.new_rooms.filter(
    room => @is_replaced_by(room, was_outside) and takes_notes_back(room, change, notes)
  )
  @moved_to(with_most(offered, @home) else return self, @home, :host)
}

// Whether the room stands where the note's own did, or has just taken in all of its closet.
fn Note.is_replaced_by(self, room: Room, was_outside: Bool) -> Bool {
  @lost_room.any(cell => room.body.has(cell))
    or (was_outside and @lost_room.all(cell => room.cells.has(cell)))
}

// Digging brings a note back to any room that it has shaped. Rock or a door does so only to a
// closet that was no room before, and that no other note has followed.
fn takes_notes_back(room: Room, change: Change, notes: [Note]) -> Bool {
  if change.is_digging { return change.has_shaped(room) }
  not change.old_rooms.any(other => other.body.has_any(room.body))
    and not notes.any(note => note.is_in(room))
}

// The room that has the most of these cells, or none if no room has any.
fn with_most(all_rooms: [Room], cells: [Cell]) -> Room? {
  all_rooms
    .filter(room => cells.any(cell => room.cells.has(cell)))
    .max_by(room => cells.count(cell => room.cells.has(cell)))
}

fn open_part(dungeon: Dungeon, cells: [Cell]) -> List<Cell> {
  cells.filter(cell => dungeon.at(cell) != :rock)
}
