// What's wrong with a dungeon, in words.
import ./keys { Cause }
import ./numbers { middle }
import ./rooms { Room }
import ./sheet { Cell }
import ./stairs
import ./survey { Survey }
import ./tiles { Lock }

// An error would stop a party. A warning may be just what the game master wants.
pub type Severity = error | warning

pub data Problem { severity: Severity, cell: Cell?, text: Text }

// Errors come first.
pub fn find(survey: Survey) -> List<Problem> {
  claim every cell in keys.stranded(survey.dungeon) {
    any problem in result { problem.cell == cell and problem.severity == :error }
  }

  claim every cell in unreached_goals(survey) {
    any problem in result { problem.cell == cell and problem.severity == :warning }
  }

  claim every cell in stairs.dead_ends(survey.dungeon) {
    any problem in result { problem.cell == cell and problem.severity == :warning }
  }

  missing_entrance(survey)
    + keys.stranded(survey.dungeon).map(cell => stranded_key(survey, cell))
    + Lock.all.filter_map(lock => missing_key(survey, lock))
    + unreached_rooms(survey)
    + Lock.all.filter_map(lock => doubtful_key(survey, lock))
    + survey.rooms.filter_map(room => unreached_part(survey, room))
    + unreached_goals(survey).map(cell => unreached_goal(survey, cell))
    + stairs.dead_ends(survey.dungeon).map(cell => dead_end(survey, cell))
}

fn missing_entrance(survey: Survey) -> List<Problem> {
  if survey.dungeon.has_entrance() { return [] }
  [Problem { severity: :error, cell: none, text: "There's no way in. Paint an entrance." }]
}

table explain(cause: Cause) -> Str {
  :walled_off => "has no way to it from an entrance"
  :own_door   => "can only be reached through its own door"
  :circle     => "is behind a lock whose key can only be reached through this key's own door"
  :other_lock => "is behind another lock that never opens"
}

fn stranded_key(survey: Survey, cell: Cell) -> Problem {
  claim result.cell == cell and result.severity == :error

  :key(lock, _) = survey.dungeon.at(cell) else panic("Only keys are stranded.")
  reason = explain(keys.cause(survey.dungeon, cell, lock))
  Problem { severity: :error, cell, text: "{key_name(survey, lock, cell)} {reason}." }
}

fn missing_key(survey: Survey, lock: Lock) -> Problem? {
  cell = try survey.dungeon.find(:locked_door(lock)).first()
  if not survey.dungeon.find_keys(lock).is_empty() { return none }
  Problem {
    severity: :error,
    cell,
    text: "The {lock.name} door at {survey.dungeon.label(cell)} has no key.",
  }
}

fn unreached_rooms(survey: Survey) -> List<Problem> {
  numbers = survey.unreached_rooms()
  first = numbers.first() else return []
  noun = if numbers.size == 1 { "Room" } else { "Rooms" }
  text = "{noun} {numbers.map(number => "{number}").join(", ")} can't be reached."
  [Problem { severity: :error, cell: middle(survey.rooms[first - 1], survey.dungeon), text }]
}

fn doubtful_key(survey: Survey, lock: Lock) -> Problem? {
  cell = try survey.dungeon.find_keys(lock).first()
  doubt = if survey.dungeon.find(:locked_door(lock)).is_empty() {
    "opens no door"
  } else if survey.reach.keys.has(lock) and not survey.plain_reach.keys.has(lock) {
    "will be missed unless the party finds a secret door"
  } else {
    return none
  }

  Problem { severity: :warning, cell, text: "{key_name(survey, lock, cell)} {doubt}." }
}

fn unreached_part(survey: Survey, room: Room) -> Problem? {
  if survey.stage_of(room) is none { return none }
  cell = try room.cells.keys()
    .first_where(it => survey.dungeon.at(it).is_walkable() and not survey.reach.has(it))
  Problem { severity: :warning, cell, text: "Part of room {room.number} can't be reached." }
}

// The treasure and stairs to warn of. A room that's reported whole needs no more said of it,
// and nor does a dungeon with no way in.
pub fn unreached_goals(survey: Survey) -> List<Cell> {
  claim every cell: Cell {
    result.has(cell)
      == (survey.dungeon.at(cell) is :treasure(_) | :stairs_down | :stairs_up
        and survey.dungeon.has_entrance()
        and not survey.reach.has(cell)
        and every room in survey.rooms {
          if room.cells.has(cell) { survey.stage_of(room) is not none }
        })
  }

  if not survey.dungeon.has_entrance() { return [] }
  survey.dungeon.cells()
    .filter(cell => survey.dungeon.at(cell) is :treasure(_) | :stairs_down | :stairs_up)
    .filter(cell => not survey.reach.has(cell) and not is_in_unreached_room(survey, cell))
}

fn is_in_unreached_room(survey: Survey, cell: Cell) -> Bool {
  survey.rooms.any(room => room.cells.has(cell) and survey.stage_of(room) is none)
}

fn unreached_goal(survey: Survey, cell: Cell) -> Problem {
  claim result.cell == cell and result.severity == :warning

  text = "The {survey.dungeon.at(cell).noun()} at {survey.dungeon.label(cell)} can't be reached."
  Problem { severity: :warning, cell, text }
}

fn dead_end(survey: Survey, cell: Cell) -> Problem {
  claim result.cell == cell and result.severity == :warning

  text = "The {survey.dungeon.at(cell).noun()} at {survey.dungeon.label(cell)} lead nowhere."
  Problem { severity: :warning, cell, text }
}

fn key_name(survey: Survey, lock: Lock, cell: Cell) -> Text {
  room = survey.room_at(cell) else return "The {lock.name} key at {survey.dungeon.label(cell)}"
  "The {lock.name} key in room {room.number}"
}
