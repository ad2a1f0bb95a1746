// The list of rooms, as it's shown beside the map and printed under it.
import ./adventure { Adventure }
import ./party { feet_per_cell }
import ./rooms { Room }
import ./survey { Survey }
import ./tiles { Lock, Tile }

pub data Entry { key number: Int, level: Int, name: Text, size: Text, facts: Text, notes: Text }

pub fn entries(adventure: Adventure, survey: Survey) -> List<Entry> {
  survey.rooms.map(room => {
    writing = adventure.writing_for(room)
    Entry {
      number: room.number,
      level: room.level,
      name: if writing.name.is_blank() { "Room {room.number}" } else { writing.name },
      size: "{room.across * feet_per_cell} × {room.down * feet_per_cell} ft",
      facts: ([features(survey, room)] + access(survey, room)).join(" "),
      notes: writing.text,
    }
  })
}

// What's in the room, and then the doors in its walls, as in "Gold key, 2 doors."
fn features(survey: Survey, room: Room) -> Text {
  doors =
    rooms.border(room.cells).map(cell => survey.dungeon.at(cell)).filter(tile => tile.is_door())
  var counts = Map<Tile, Int>()
  for tile in room.cells.map(cell => survey.dungeon.at(cell))
      + doors.sorted_by(door => door.noun()) {
    if tile.has_shallow_water() { counts[:water] = 1 }
    if tile is not :floor | :water { counts.get_or_insert(tile.on_floor(), 0) += 1 }
  }

  text = if counts.is_empty() {
    "empty"
  } else {
    counts.map((tile, count) => counted(tile, count)).join(", ")
  }

  "{text[..1].upper_ascii()}{text[1..]}."
}

fn counted(tile: Tile, count: Int) -> Text {
  if count == 1 or tile is :deep_water | :stairs_down | :stairs_up { return tile.noun() }
  "{count} {tile.noun()}s"
}

fn access(survey: Survey, room: Room) -> List<Text> {
  stage = survey.stage_of(room) else return ["Can't be reached."]
  var sentences = List<Text>()
  if stage > 0 { sentences.push(needs(survey.keys_needed(room))) }

  if not survey.has_plain_way_to(room) { sentences.push("A secret door has to be found first.") }

  sentences
}

fn needs(locks: [Lock]) -> Text {
  last = locks.last() else return "Needs a key, and there's a choice of them."
  others = locks[..locks.size - 1].map(lock => lock.name).join(", ")
  if others.is_empty() {
    "Needs the {last.name} key."
  } else {
    "Needs the {others} and {last.name} keys."
  }
}
