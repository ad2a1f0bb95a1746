// An adventure is all that's saved: the dungeon, the game master's notes and the party's progress.
import json { Json }
import ./changes { Change }
import ./dungeon { Dungeon }
import ./notes { Note, repinned }
import ./party { Party }
import ./rooms { Room }
import ./sheet { Cell }
import ./tiles { Lock, Tile }

pub data Adventure {
  title: Text = "",
  dungeon: Dungeon,
  level_names: Map<Int, Text> = Map(),
  notes: List<Note> = [],
  party: Party = Party {},
}

pub Adventure is Json

pub fn Adventure.heading(self) -> Text {
  if @title.is_blank() { "Untitled dungeon" } else { @title.trim() }
}

// The name as it was typed, which is empty if there's none.
pub fn Adventure.level_name(self, level: Int) -> Text { @level_names.get(level) else "" }

// The name of the party's level, which is all that the players are told of where it lies.
pub fn Adventure.whereabouts(self) -> Text {
  place = @party.place(@dungeon) else return ""
  @level_name(place.level).trim()
}

// What the game master's lists call a level. It has the number, so it's not for the players.
pub fn Adventure.level_heading(self, level: Int) -> Text {
  name = @level_name(level)
  if name.is_blank() { "Level {level + 1}" } else { "Level {level + 1}: {name.trim()}" }
}

pub fn Adventure.name_level(edit self, level: Int, name: Str) {
  if name.is_empty() { @level_names.swap_remove(level) } else { @level_names[level] = name }
}

// Removes the bottom level, and leaves nothing of it for one that's added in its place.
pub fn Adventure.remove_level(edit self) {
  require @dungeon.level_count() > 1
  spec removed = old @dungeon.level_count() - 1
  claim @dungeon.level_count() == removed and not @level_names.has(removed)
  claim @party.has_forgotten(old @party, removed)
  claim every note: Note {
    @notes.has(note) == ((old @notes).has(note) and note.cell.level != removed)
  }

  @dungeon.remove_level()
  level = @dungeon.level_count()
  @name_level(level, "")
  @notes.retain(note => note.cell.level != level)
  @party.forget_level(level)
}

// There's one key for each lock in the whole dungeon, so painting a key moves it.
pub fn Adventure.paint(edit self, cells: [Cell], tile: Tile) {
  claim @is_repainting_of(old self)
  claim every cell in old @party.remembered {
    if @dungeon.has(cell) {
      @party.remembered.has(cell) or (cells.has(cell) and tile is :rock | :secret_door)
    }
  }

  claim every cell in cells {
    if @dungeon.has(cell) {
      @dungeon.at(cell) == tile.painted_on((old @dungeon).at(cell))
    }
  }

  // A key that's painted is nowhere else, on any level.
  claim if tile is :key(lock, _) {
    every cell: Cell {
      if @dungeon.at(cell).is_key_to(lock) { cells.has(cell) }
    }
  }

  // Placing a thing, or moving a key, neither drains a square of shallow water nor floods one.
  claim if tile is :key(_, _) | :trap(_) | :treasure(_) {
    every cell: Cell { is_wet(@dungeon.at(cell)) == is_wet((old @dungeon).at(cell)) }
  }

  // A note isn't lost while there's open ground under it, even if that's no longer a room.
  claim every note in old @notes {
    if @dungeon.at(note.cell) != :rock {
      any kept in @notes { kept.name == note.name and kept.text == note.text }
    }
  }

  // Finding rooms is slow, and a key that's moved from another level changes none there.
  levels = Set.of(cells.map(cell => cell.level)).keys()
  old_rooms = rooms_on(@dungeon, levels)
  if tile is :key(lock, _) { @remove_key(lock, unless_in: cells) }
  @paint_cells(cells, tile)
  (new_rooms, is_digging) = (rooms_on(@dungeon, levels), tile.is_ground())
  @notes = repinned(@notes, Change { dungeon: @dungeon, levels, old_rooms, new_rooms, is_digging })
}

fn rooms_on(dungeon: Dungeon, levels: [Int]) -> List<Room> {
  levels.flat_map(level => rooms.find_on(dungeon, level))
}

// Takes this lock's key off every level, and leaves the floor or water that it stood in.
fn Adventure.remove_key(edit self, lock: Lock, unless_in: [Cell]) {
  spec before = old @dungeon
  claim every cell: Cell {
    is_taken = before.at(cell).is_key_to(lock) and not unless_in.has(cell)
    @dungeon.at(cell) == if is_taken { before.at(cell).emptied() } else { before.at(cell) }
  }

  claim @is_repainting_of(old self)

  keys = @dungeon.find_keys(lock).filter(cell => not unless_in.has(cell))
  for index, cell in keys {
    invariant every other: Cell {
      is_taken = keys[..index].has(other)
      @dungeon.at(other) == if is_taken { before.at(other).emptied() } else { before.at(other) }
    }

    invariant @is_repainting_of(old self)
    invariant every other in old @party.remembered {
      @party.remembered.has(other) or not @dungeon.has(other)
    }

    @paint_cell(cell, @dungeon.at(cell).emptied())
  }
}

fn Adventure.paint_cells(edit self, cells: [Cell], tile: Tile) {
  spec before = old @dungeon
  claim every cell: Cell {
    is_painted = cells.has(cell) and @dungeon.has(cell)
    @dungeon.at(cell) == if is_painted { tile.painted_on(before.at(cell)) } else { before.at(cell) }
  }

  claim @is_repainting_of(old self)

  for index, cell in cells {
    invariant every other: Cell {
      is_painted = cells[..index].has(other) and @dungeon.has(other)
      @dungeon.at(other)
        == if is_painted { tile.painted_on(before.at(other)) } else { before.at(other) }
    }

    invariant @is_repainting_of(old self)
    invariant every other in old @party.remembered {
      @party.remembered.has(other)
        or (tile is :rock | :secret_door and cells.has(other))
        or not @dungeon.has(other)
    }

    @paint_cell(cell, tile.painted_on(@dungeon.at(cell)))
  }
}

fn Adventure.paint_cell(edit self, cell: Cell, tile: Tile) {
  if @dungeon.at(cell) == tile { return }
  @dungeon.paint(cell, tile)
  @party.reset_cell(@dungeon, cell)
}

pub spec fn is_wet(tile: Tile) -> Bool {
  tile is :water | :key(_, :wet) | :trap(:wet) | :treasure(:wet)
}

// Painting adds no memories and finds nothing. A secret that's painted anew is hidden.
pub spec fn Adventure.is_repainting_of(self, before: Adventure) -> Bool {
  (every cell in @party.remembered { before.party.remembered.has(cell) })
    and every cell in @party.found {
      before.party.found.has(cell) and @dungeon.at(cell) == before.dungeon.at(cell)
    }
}

// All that the game master has written about a room.
pub data Writing { name: Text, text: Text }

// If rooms have been knocked together, this has the words of all of their notes.
pub fn Adventure.writing_for(self, room: Room) -> Writing {
  notes = @notes.filter(note => note.is_in(room))
  Writing {
    name: notes.map(note => note.name).filter(name => not name.is_empty()).join(" / "),
    text: notes.map(note => note.text).filter(text => not text.is_empty()).join("\n"),
  }
}

pub fn Adventure.write_note(edit self, room: Room, name: Str, text: Str) {
  @notes.retain(note => not note.is_in(room))
  @notes.push(Note { cell: room.cells.key_at(0), name, text })
}
