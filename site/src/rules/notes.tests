import json
import random
import ./adventure { Adventure }
import ./helpers { at, drawn, scattered }
import ./tiles { Tile }

// A dungeon whose rooms have these names, in order. A room whose name is empty has no note.
fn with_names(plan: Str, names: [Str]) -> Adventure {
  var adventure = Adventure { dungeon: drawn(plan) }
  for index, room in rooms.find(adventure.dungeon) {
    if not names[index].is_empty() { adventure.write_note(room, names[index], "") }
  }

  adventure
}

fn room_names(adventure: Adventure) -> List<Text> {
  rooms.find(adventure.dungeon).map(room => adventure.writing_for(room).name)
}

// Paints a rectangle, and returns the rooms' names.
fn Adventure.fill(edit self, from: Str, to: Str, tile: Tile) -> ignorable List<Text> {
  @paint(sheet.rectangle(at(from), at(to)), tile)
  room_names(self)
}

const small_and_large = "###..#....../###..#......"

test "a note follows its room when the numbers change" {
  var adventure = with_names(small_and_large, ["Cell", "Hall"])
  expect adventure.fill("A1", "B2", :floor) == ["", "Cell", "Hall"]
}

test "a note outlives the cell that it was pinned to" {
  var adventure = with_names(small_and_large, ["Cell", "Hall"])
  expect adventure.notes[1].cell == at("A7")
  expect adventure.fill("A7", "B7", :rock) == ["Cell", "Hall"]
}

test "when a room is split, its note stays with the larger part" {
  var adventure = with_names(small_and_large, ["Cell", "Hall"])
  expect adventure.fill("A9", "B9", :rock) == ["Cell", "", "Hall"]
}

test "rooms that are knocked together keep both notes" {
  var adventure = with_names(small_and_large, ["Cell", "Hall"])
  expect adventure.fill("A6", "B6", :floor) == ["Cell / Hall"]
}

test "a note follows a room that's moved right off the squares that it was written for" {
  var adventure = with_names(small_and_large, ["Cell", "Hall"])
  adventure.fill("A1", "B3", :floor)
  expect adventure.fill("A4", "B5", :rock) == ["Cell", "Hall"]
}

test "a lengthened room keeps its note from a room that's painted over any of what it was" {
  var adventure = with_names("#/#/##..../##..../##....", ["Throne"])
  adventure.fill("C7", "E12", :floor)

  // What's left of its first squares is an alcove if this is filled in, and otherwise a passage.
  if each(false, true) { adventure.fill("D3", "D3", :rock) }
  for (from, to) in [("C3", "C6"), ("E3", "E6")] { adventure.fill(from, to, :rock) }
  expect adventure.fill("C1", each("E3", "E4", "E5"), :floor) == ["", "Throne"]
  expect adventure.fill("C1", "E6", :rock) == ["Throne"]
}

test "a closet that's enlarged, and then cut off, leaves its note with the larger room" {
  var adventure = with_names("+.", ["Hoard"])
  adventure.fill("A1", "B6", :floor)
  adventure.paint("A3 B1 B2 B3".words().list().map(label => at(label)), :rock)
  expect adventure.fill("A1", "A1", :door) == ["", "Hoard"]
}

test "a closet that's knocked through gets its note back, even if the hall has none" {
  hall = each("Hall", "")
  var adventure = with_names("<.+$/..", [hall, "Hoard"])
  joined = if hall.is_empty() { "Hoard" } else { "Hall / Hoard" }
  if each(false, true) {
    expect adventure.fill("A3", "A3", :floor) == [joined]
    expect adventure.fill("A3", "A3", :rock) == [hall]
  } else {
    expect adventure.fill("A3", "B4", :floor) == [joined]
    expect adventure.fill("B3", "B4", :rock) == [joined]
  }

  expect adventure.fill("A3", "A3", :door) == [hall, "Hoard"]
}

test "when joined rooms are parted and one is too narrow, its note waits for it" {
  var adventure = with_names("...#../...+../...#..", ["Hall", "Cell"])
  adventure.fill("A4", "C4", :floor)
  expect adventure.fill("A4", "C5", :rock) == ["Hall"]
  expect adventure.fill("A5", "C5", :floor) == ["Hall", "Cell"]
}

test "when all of one of two joined rooms is erased at once, the other keeps both notes" {
  var adventure = with_names("...#../...+../...#..", ["Hall", "Cell"])
  adventure.fill("A4", "C4", :floor)
  expect adventure.fill("A4", "C6", :rock) == ["Hall / Cell"]
}

// The lair is erased but for B5 and B6, which are then in an alcove of the kitchen.
fn half_erased_lair(kitchen: Str) -> Adventure {
  var adventure = with_names("...#.../......./...#...", [kitchen, "Lair"])
  adventure.paint("A5 A6 A7 B7 C7 C6 C5".words().list().map(label => at(label)), :rock)
  adventure
}

test "two closets that are joined by a passage get their notes back as it's filled in" {
  var adventure = with_names("+.#.+", ["Linen", "Coal"])
  expect adventure.fill("A3", "A3", :floor) == []
  expect adventure.fill("A5", "A5", :rock) == ["Linen / Coal"]
  expect adventure.fill("A3", "A3", :rock) == ["Linen"]
  expect adventure.fill("A5", "A5", :door) == ["Linen", "Coal"]
}

test "a note that waits in an alcove stays out of that room, however the room is repainted" {
  kitchen = each("Kitchen", "")
  var adventure = half_erased_lair(kitchen)
  for (from, to, tile) in [("D1", "D3", Tile.floor), ("B4", "B4", :rock), ("A4", "C4", :floor)] {
    expect adventure.fill(from, to, tile) == [kitchen]
  }

  expect adventure.fill("A4", "C4", :rock) == [kitchen]
  expect adventure.fill("B4", "B4", :door) == [kitchen, "Lair"]
}

test "of two rooms that are erased down to one stub, only the one that's painted comes back" {
  (from, to, name) = each(("A1", "C3", "Kitchen"), ("A5", "C7", "Lair"))
  var adventure = half_erased_lair("Kitchen")
  expect adventure.fill("A1", "C3", :rock) == []
  expect adventure.fill(from, to, :floor) == [name]
}

// An earlier version left a note's home outside its room, and didn't mark one that was waiting.
test "notes that an earlier version saved stay with the rooms that it showed them in" {
  var adventure = json.decode<Adventure>(
    `{"dungeon":"#######..\n###......\n#\n#....","notes":[`
      + `{"cell":{"x":7,"y":0},"name":"Throne","text":"","home":[{"x":3,"y":1},{"x":4,"y":1}]},`
      + `{"cell":{"x":1,"y":3},"name":"Crypt","text":"","home":[{"x":1,"y":3},{"x":2,"y":3}]}]}`
  )
  expect room_names(adventure) == ["Throne"]
  expect adventure.fill("A3", "B4", :floor) == ["", "Throne"]
  expect adventure.fill("E2", "E3", :floor) == ["", "Throne", "Crypt"]
}

test "a note stays on its own level, whatever is painted above or below it" {
  var adventure = with_names("../.. over ../.. over ../..", ["1", "2", "3"])
  adventure.paint([at("A1", on: 2), at("A3", on: 2), at("B3", on: 2)], :floor)
  expect room_names(adventure) == ["1", "2", "3"]
  adventure.paint(sheet.cells(1), :rock)
  expect room_names(adventure) == ["1", "3"] and adventure.notes.size == 2
}

// The tests from here on paint at random, in a square with this side.
const side = 7

// A random dungeon in which each room is named by its number.
fn random_rooms(seed: Int) -> Adventure {
  dungeon = scattered(seed, side, List.filled(4, Tile.floor) + [:rock, :rock, :door])
  numbers = rooms.find(dungeon).map(room => "{room.number}")
  with_names("{dungeon}", numbers.map(number => number[..]))
}

// Fills a patch of up to four squares each way, and returns its tile. Most doors come singly.
fn Adventure.fill_at_random(edit self, seed: Int) -> ignorable Tile {
  var dice = random.new(~seed)
  from = Cell { x: dice.below(side), y: dice.below(side) }
  tile = [Tile.floor, :floor, :water, :rock, :rock, :rock, :door][dice.below(7)]
  is_single = tile == :door and dice.chance(0.7)
  to = if is_single { from } else { from.moved(dice.below(4), dice.below(4)) }
  @fill(from.label(), to.label(), tile)
  tile
}

test "a note goes only if all of its room is filled with rock" (seed: Int, stroke: Int) {
  var adventure = random_rooms(seed)
  before = rooms.find(adventure.dungeon)
  adventure.fill_at_random(stroke)
  left = before.filter(room => room.cells.any(cell => adventure.dungeon.at(cell) != :rock))
  expect adventure.notes.map(note => note.name) == left.map(room => "{room.number}")
}

test "when a map is painted back to how it was, each note is in its own room" (
  seed: Int,
  stroke: Int,
) {
  before = random_rooms(seed)
  var adventure = copy before
  adventure.fill_at_random(stroke)
  kept = adventure.notes.map(note => note.name)
  first_rooms = rooms.find(before.dungeon)
  for cell in sheet.cells(0) {
    tile = before.dungeon.at(cell)
    if adventure.dungeon.at(cell) == tile { continue }
    adventure.paint([cell], tile)

    // A room that was enlarged, and has now lost all of its first squares, takes its note along.
    has_moved = adventure.named().any(now => {
      written_for = first_rooms.filter(first => now.names.has("{first.number}"))
      not written_for.is_empty()
        and not written_for.any(first => first.cells.has_any(now.room.cells))
    })

    if has_moved { return }
  }

  expect room_names(adventure)
    == room_names(before).map(name => if kept.has(name) { copy name } else { "" })
}

test "a stroke that changes no square changes no note" (seed: Int, first: Int, second: Int) {
  var adventure = random_rooms(seed)
  for stroke in [first, second] { adventure.fill_at_random(stroke) }
  before = copy adventure
  adventure.fill_at_random(second)
  expect adventure == before
}

// A room, and each of the names that it shows.
data Named { room: Room, names: List<Text> }

fn Adventure.named(self) -> List<Named> {
  rooms.find(@dungeon).map(room => {
    name = @writing_for(room).name
    Named { room, names: name.replace(" / ", " ").words().list().map(word => copy word) }
  })
}

data Repainting { tile: Tile, before: List<Named>, after: List<Named> }

// Fills many patches of a random dungeon, and now and then names the rooms that have no name.
fn repaintings(seed: Int) -> List<Repainting> {
  var adventure = random_rooms(seed), dice = random.new(seed)
  var done = List<Repainting>()
  for count in 0..30 {
    for Named { room, names } in adventure.named() {
      if names.is_empty() and dice.below(3) == 0 {
        adventure.write_note(room, "{count}.{room.number}", "")
      }
    }

    before = adventure.named()
    tile = adventure.fill_at_random(dice.below(1 << 30))
    done.push(Repainting { tile, before, after: adventure.named() })
  }

  done
}

test "a stroke that doesn't change a room's squares doesn't change its notes" (seed: Int) {
  for Repainting { before, after, .. } in repaintings(seed) {
    for was in before {
      for now in after {
        if now.room.cells.same_as(was.room.cells) { expect now.names == was.names }
      }
    }
  }
}

test "painting rock or a door never gives a room another's notes" (seed: Int) {
  for Repainting { tile, before, after } in repaintings(seed) {
    if tile is not :rock | :door { continue }
    for now in after {
      sources = before.filter(was => was.room.body.has_any(now.room.body))
      if not sources.is_empty() {
        expect sources.any(was => now.names.all(name => was.names.has(name)))
        continue
      }

      // A closet that has just been shut off was no room before, so notes may have waited for it.
      for was in before {
        if was.names.any(name => now.names.has(name)) {
          expect was.room.cells.has_any(now.room.cells)
        }
      }
    }
  }
}
