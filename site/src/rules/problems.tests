import ./helpers { a_bit_of_everything, drawn, key_below, scattered }
import ./reach { explore }
import ./rooms

fn said(text: Str) -> List<Text> { find(Survey(drawn(text))).map(problem => problem.text) }

test "a sound dungeon has no problems" { expect said("<gGrR.") == [] }

test "a key behind its own door is reported" {
  expect said("<.G.g/..#..") == [
    "The gold key in room 2 can only be reached through its own door.",
    "Room 2 can't be reached.",
  ]
}

test "a way round the door clears the key, but a diagonal or deep water doesn't" {
  own_door = "The gold key in room 1 can only be reached through its own door."
  expect said("<Gg./.#../.~..") == []
  expect said("<Gg./.#../.=..") == [own_door, "Room 1 can't be reached."]
  expect said("<Gg/.#./..#") == [own_door, "Room 1 can't be reached."]
}

test "a spare key behind its own door is reported too" {
  expect said("<gGg") == ["The gold key in room 2 can only be reached through its own door."]
}

test "two keys that lock each other away are both reported" {
  expect said("gR<Gr") == [
    "The gold key in room 1 is behind a lock whose key can only be reached through this key's own door.",
    "The ruby key in room 2 is behind a lock whose key can only be reached through this key's own door.",
    "Rooms 1, 2 can't be reached.",
  ]
}

test "a key's own door is named even when another lock comes first" {
  expect said("<RGg") == [
    "The gold key in room 2 can only be reached through its own door.",
    "The ruby door at A2 has no key.",
    "Room 2 can't be reached.",
  ]
}

test "other stranded keys say why" {
  expect said("G<#g") == ["The gold key at A4 has no way to it from an entrance."]
  expect said("G<Rg")[0] == "The gold key in room 1 is behind another lock that never opens."
}

test "a dungeon needs an entrance" {
  expect said("..#../..#..")
    == ["There's no way in. Paint an entrance.", "Rooms 1, 2 can't be reached."]
}

test "a useless key and a well hidden one are only warnings" {
  expect said("G<jSg") == [
    "The gold key in room 1 will be missed unless the party finds a secret door.",
    "The jade key at A3 opens no door.",
  ]
  expect find(Survey(drawn("G<jSg"))).all(problem => problem.severity == :warning)
}

test "a room can't be reached if there's deep water in the short passage to it" {
  expect said("<.+.=../..###..") == ["Room 2 can't be reached."]
}

test "a key's own door is named if the only other way is through a lock that never opens" {
  expect said("<.G.g/..#../..R..")[0]
    == "The gold key in room 2 can only be reached through its own door."
}

test "stairs down are no way in, and so don't hide a key that's behind its own door" {
  expect said("<.#.g/..G.>") == [
    "The gold key in room 2 can only be reached through its own door.",
    "Room 2 can't be reached.",
  ]
  expect said("<.#.g/..G.<") == []
  expect said(">./..")[0].starts_with("There's no way in.")
}

test "part of a room, treasure and stairs down that are out of reach get warnings" {
  expect find(Survey(drawn("<.==../..==.$"))).map(problem => (problem.severity, problem.text)) == [
    (Severity.warning, "Part of room 1 can't be reached."),
    (Severity.warning, "The treasure at B6 can't be reached."),
  ]
  expect said("<.#>/..") == ["The stairs down at A4 can't be reached."]
  expect said("<.#U/..")
    == ["The stairs up at A4 can't be reached.", "The stairs up at A4 lead nowhere."]
}

test "there are no such warnings in a room that's reported whole, or without an entrance" {
  expect said("<.#$./..#.>") == ["Room 2 can't be reached."]
  expect said("$#>") == ["There's no way in. Paint an entrance."]
}

test "just what's out of reach is warned of, once, and at a place that's out of reach" (seed: Int) {
  dungeon = scattered(seed, 7, a_bit_of_everything + List.filled(12, tiles.Tile.deep_water))
  (reached, all_rooms) = (explore(dungeon), rooms.find(dungeon))
  var expected = Map<Text, List<Cell>>()
  for cell in sheet.cells(0) {
    tile = dungeon.at(cell)
    if tile == :stairs_up {
      expected["The stairs up at {cell.label()} lead nowhere."] = [cell]
    }

    if reached.route.is_empty() or reached.has(cell) or tile is :rock | :deep_water { continue }
    if all_rooms.first_where(room => room.cells.has(cell)) is some(room) {
      if not room.body.any(other => reached.has(other)) { continue }
      expected.get_or_insert("Part of room {room.number} can't be reached.", []).push(cell)
    }

    if tile is :treasure(_) {
      expected["The treasure at {cell.label()} can't be reached."] = [cell]
    }

    if tile is :stairs_down {
      expected["The stairs down at {cell.label()} can't be reached."] = [cell]
    }

    if tile is :stairs_up {
      expected["The stairs up at {cell.label()} can't be reached."] = [cell]
    }
  }

  warnings = find(Survey(dungeon))
    .filter(problem => problem.severity == :warning and not problem.text.contains(" key "))
  expect warnings.map(warning => warning.text).sorted() == expected.keys().sorted()
  expect warnings.all(warning => warning.cell is some(cell) and expected[warning.text].has(cell))
}

test "a key that lies below its door is no problem" { expect said(key_below) == [] }

test "the party can go down by one flight and come up by another, unless that one isn't joined" {
  expect said("<.G.>/>.#.g over ....U/U....") == []
  expect said("<.G.>/>.#.g over ...../U....") == [
    "The gold key in room 2 can only be reached through its own door.",
    "Room 2 can't be reached.",
    "The stairs down at A5 on level 1 lead nowhere.",
  ]
}

test "a key is behind its own door, whichever levels they're on" {
  (text, level) = each(("<> over #UG> over ###U....g", 3), ("###>....g over #>GU over <U", 1))
  expect said(text).filter(problem => problem.contains("key"))
    == ["The gold key at A9 on level {level} can only be reached through its own door."]
}

test "stairs that aren't joined are warned of last, but not stairs down on the bottom level" {
  expect said(".>/.U over <U/..") == ["The stairs up at B2 on level 1 lead nowhere."]
  expect said("<>> over #>#U#R") == [
    "The ruby door at A6 on level 2 has no key.",
    "The stairs down at A2 on level 2 can't be reached.",
    "The stairs up at A4 on level 2 can't be reached.",
    "The stairs down at A2 on level 1 lead nowhere.",
    "The stairs down at A3 on level 1 lead nowhere.",
    "The stairs up at A4 on level 2 lead nowhere.",
  ]
}

test "stairs aren't joined across a level, or the wrong way round" {
  expect said("<> over #. over #U").count(text => text.ends_with("lead nowhere.")) == 2
  expect said("<U over #>") == [
    "The stairs down at A2 on level 2 can't be reached.",
    "The stairs up at A2 on level 1 lead nowhere.",
  ]
}
