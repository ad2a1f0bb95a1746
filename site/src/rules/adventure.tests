import random
import ./drawing { floor_plan, full_map, players_map, players_scene }
import ./helpers { a_bit_of_everything, at, drawn, key_below, scattered }
import ./outline { ground_path }

fn room_names(adventure: Adventure) -> List<Text> {
  rooms.find(adventure.dungeon).map(room => adventure.note_for(room).name)
}

fn two_rooms() -> Adventure {
  Adventure {
    dungeon: drawn("###..#....../###..#......"),
    notes: [Note { cell: at("A4"), name: "Cell" }, Note { cell: at("A7"), name: "Hall" }],
  }
}

test "painting a key moves it, and leaves the others" {
  var adventure = Adventure { dungeon: drawn("gr.") }
  adventure.paint([at("A3")], :key(:gold, :dry))
  expect adventure.dungeon == drawn(".rg")
}

test "a note follows its room when the numbers change" {
  var adventure = two_rooms()
  adventure.paint(["A1", "A2", "B1", "B2"].map(label => at(label)), :floor)
  expect room_names(adventure) == ["", "Cell", "Hall"]
}

test "a note outlives the cell that it was pinned to" {
  var adventure = two_rooms()
  adventure.paint([at("A7"), at("B7")], :rock)
  expect room_names(adventure) == ["Cell", "Hall"]
}

test "when a room is split, its note stays with the larger part" {
  var adventure = two_rooms()
  adventure.paint([at("A9"), at("B9")], :rock)
  expect room_names(adventure) == ["Cell", "", "Hall"]
}

test "rooms that are knocked together keep both notes" {
  var adventure = two_rooms()
  adventure.paint([at("A6"), at("B6")], :floor)
  expect room_names(adventure) == ["Cell / Hall"]
}

const side = 7
const mix: List<Tile> = List.filled(4, Tile.floor) + [:rock, :rock, :door]

// A random dungeon in which each room is named by its number.
fn named_rooms(seed: Int) -> Adventure {
  var adventure = Adventure { dungeon: scattered(seed, side, mix) }
  for room in rooms.find(adventure.dungeon) { adventure.write_note(room, "{room.number}", "") }
  adventure
}

fn Adventure.paint_a_patch(edit self, picks: [u8; 5]) {
  corner = Cell { x: picks[0] % side, y: picks[1] % side }
  @paint(
    sheet.rectangle(corner, corner.moved(picks[2] % 3, picks[3] % 3)),
    mix[Int(picks[4]) % mix.size],
  )
}

test "a note goes only if all of its room is filled with rock" (seed: Int, picks: [u8; 5]) {
  var adventure = named_rooms(seed)
  before = rooms.find(adventure.dungeon)
  adventure.paint_a_patch(picks)
  left = before.filter(room => room.cells.any(cell => adventure.dungeon.at(cell) != :rock))
  expect adventure.notes.map(note => note.name) == left.map(room => "{room.number}")
}

test "when a map is painted back to how it was, each note is in its own room" (
  seed: Int,
  picks: [u8; 5],
) {
  before = named_rooms(seed)
  var adventure = copy before
  adventure.paint_a_patch(picks)
  kept = adventure.notes.map(note => note.name)
  first_rooms = rooms.find(before.dungeon)
  for cell in sheet.cells(0) {
    tile = before.dungeon.at(cell)
    if adventure.dungeon.at(cell) == tile { continue }
    adventure.paint([cell], tile)

    // A room that was enlarged, and has now lost all of its first squares, takes its note along.
    has_moved = adventure.named().any(now => {
      written_for = first_rooms.filter(first => now.names.has("{first.number}"))
      not written_for.is_empty()
        and not written_for.any(first => first.cells.has_any(now.room.cells))
    })

    if has_moved { return }
  }

  expect room_names(adventure)
    == room_names(before).map(name => if kept.has(name) { copy name } else { "" })
}

test "a stroke that changes no square changes no note" (
  seed: Int,
  first: [u8; 5],
  second: [u8; 5],
) {
  var adventure = named_rooms(seed)
  for picks in [first, second] { adventure.paint_a_patch(picks) }
  before = copy adventure
  adventure.paint_a_patch(second)
  expect adventure == before
}

// A room, and each of the names that it shows.
data Named { room: Room, names: List<Text> }

fn Adventure.named(self) -> List<Named> {
  rooms.find(@dungeon).map(room => {
    name = @note_for(room).name
    Named { room, names: name.replace(" / ", " ").words().list().map(word => copy word) }
  })
}

data Repainting { tile: Tile, before: List<Named>, after: List<Named> }

// Paints many patches on a random dungeon, and now and then names the rooms that have no name.
fn repaintings(seed: Int) -> List<Repainting> {
  var adventure = named_rooms(seed), dice = random.new(seed)
  var done = List<Repainting>()
  for count in 0..30 {
    for Named { room, names } in adventure.named() {
      if names.is_empty() and dice.below(3) == 0 {
        adventure.write_note(room, "{count}.{room.number}", "")
      }
    }

    before = adventure.named()
    corner = Cell { x: dice.below(side), y: dice.below(side) }
    (across, down) = (dice.below(4), dice.below(4))
    tile = [Tile.floor, :water, :rock, :rock, :door][dice.below(5)]
    last = if tile == :door { corner } else { corner.moved(across, down) }
    adventure.paint(sheet.rectangle(corner, last), tile)
    done.push(Repainting { tile, before, after: adventure.named() })
  }

  done
}

test "a stroke that doesn't change a room's squares doesn't change its notes" (seed: Int) {
  for Repainting { before, after, .. } in repaintings(seed) {
    for was in before {
      for now in after {
        if now.room.cells.same_as(was.room.cells) { expect now.names == was.names }
      }
    }
  }
}

test "painting rock or a door never gives a room another's notes" (seed: Int) {
  for Repainting { tile, before, after } in repaintings(seed) {
    if tile is not :rock | :door { continue }
    for now in after {
      sources = before.filter(was => was.room.body.has_any(now.room.body))
      if not sources.is_empty() {
        expect sources.any(was => now.names.all(name => was.names.has(name)))
        continue
      }

      // A closet that has just been shut off was no room before, so notes may have waited for it.
      for was in before {
        if was.names.any(name => now.names.has(name)) {
          expect was.room.cells.has_any(now.room.cells)
        }
      }
    }
  }
}

test "a note follows a room that's moved right off the squares that it was written for" {
  var adventure = two_rooms()
  adventure.paint(sheet.rectangle(at("A1"), at("B3")), :floor)
  adventure.paint(sheet.rectangle(at("A4"), at("B5")), :rock)
  expect room_names(adventure) == ["Cell", "Hall"]
}

// A dungeon whose rooms have these names, in order. A room whose name is empty has no note.
fn with_names(plan: Str, names: [Str]) -> Adventure {
  var adventure = Adventure { dungeon: drawn(plan) }
  for index, room in rooms.find(adventure.dungeon) {
    if not names[index].is_empty() { adventure.write_note(room, names[index], "") }
  }

  adventure
}

// Paints a rectangle, and returns the rooms' names.
fn Adventure.fill(edit self, from: Str, to: Str, tile: Tile) -> ignorable List<Text> {
  @paint(sheet.rectangle(at(from), at(to)), tile)
  room_names(self)
}

test "a lengthened room keeps its note from a room that's painted over any of what it was" {
  var adventure = with_names("#/#/##..../##..../##....", ["Throne"])
  adventure.fill("C7", "E12", :floor)

  // What's left of its first squares is an alcove if this is filled in, and otherwise a passage.
  if each(false, true) { adventure.fill("D3", "D3", :rock) }
  for (from, to) in [("C3", "C6"), ("E3", "E6")] { adventure.fill(from, to, :rock) }
  expect adventure.fill("C1", each("E3", "E4", "E5"), :floor) == ["", "Throne"]
  expect adventure.fill("C1", "E6", :rock) == ["Throne"]
}

test "a closet that's enlarged, and then cut off, leaves its note with the larger room" {
  var adventure = with_names("+.", ["Hoard"])
  adventure.fill("A1", "B6", :floor)
  adventure.paint("A3 B1 B2 B3".words().list().map(label => at(label)), :rock)
  expect adventure.fill("A1", "A1", :door) == ["", "Hoard"]
}

test "a closet that's knocked through gets its note back, even if the hall has none" {
  hall = each("Hall", "")
  var adventure = with_names("<.+$/..", [hall, "Hoard"])
  joined = if hall.is_empty() { "Hoard" } else { "Hall / Hoard" }
  if each(false, true) {
    expect adventure.fill("A3", "A3", :floor) == [joined]
    expect adventure.fill("A3", "A3", :rock) == [hall]
  } else {
    expect adventure.fill("A3", "B4", :floor) == [joined]
    expect adventure.fill("B3", "B4", :rock) == [joined]
  }

  expect adventure.fill("A3", "A3", :door) == [hall, "Hoard"]
}

test "when joined rooms are parted and one is too narrow, its note waits for it" {
  var adventure = with_names("...#../...+../...#..", ["Hall", "Cell"])
  adventure.fill("A4", "C4", :floor)
  expect adventure.fill("A4", "C5", :rock) == ["Hall"]
  expect adventure.fill("A5", "C5", :floor) == ["Hall", "Cell"]
}

test "when all of one of two joined rooms is erased at once, the other keeps both notes" {
  var adventure = with_names("...#../...+../...#..", ["Hall", "Cell"])
  adventure.fill("A4", "C4", :floor)
  expect adventure.fill("A4", "C6", :rock) == ["Hall / Cell"]
}

// The lair is erased but for B5 and B6, which are then in an alcove of the kitchen.
fn half_erased_lair(kitchen: Str) -> Adventure {
  var adventure = with_names("...#.../......./...#...", [kitchen, "Lair"])
  adventure.paint("A5 A6 A7 B7 C7 C6 C5".words().list().map(label => at(label)), :rock)
  adventure
}

test "two closets that are joined by a passage get their notes back as it's filled in" {
  var adventure = with_names("+.#.+", ["Linen", "Coal"])
  expect adventure.fill("A3", "A3", :floor) == []
  expect adventure.fill("A5", "A5", :rock) == ["Linen / Coal"]
  expect adventure.fill("A3", "A3", :rock) == ["Linen"]
  expect adventure.fill("A5", "A5", :door) == ["Linen", "Coal"]
}

test "a note that waits in an alcove stays out of that room, however the room is repainted" {
  kitchen = each("Kitchen", "")
  var adventure = half_erased_lair(kitchen)
  for (from, to, tile) in [("D1", "D3", Tile.floor), ("B4", "B4", :rock), ("A4", "C4", :floor)] {
    expect adventure.fill(from, to, tile) == [kitchen]
  }

  expect adventure.fill("A4", "C4", :rock) == [kitchen]
  expect adventure.fill("B4", "B4", :door) == [kitchen, "Lair"]
}

test "of two rooms that are erased down to one stub, only the one that's painted comes back" {
  (from, to, name) = each(("A1", "C3", "Kitchen"), ("A5", "C7", "Lair"))
  var adventure = half_erased_lair("Kitchen")
  expect adventure.fill("A1", "C3", :rock) == []
  expect adventure.fill(from, to, :floor) == [name]
}

// An earlier version left a note's home outside its room, and didn't mark one that was waiting.
test "notes that an earlier version saved stay with the rooms that it showed them in" {
  var adventure = json.decode<Adventure>(
    `{"dungeon":"#######..\n###......\n#\n#....","notes":[`
      + `{"cell":{"x":7,"y":0},"name":"Throne","text":"","home":[{"x":3,"y":1},{"x":4,"y":1}]},`
      + `{"cell":{"x":1,"y":3},"name":"Crypt","text":"","home":[{"x":1,"y":3},{"x":2,"y":3}]}]}`
  )
  expect room_names(adventure) == ["Throne"]
  expect adventure.fill("A3", "B4", :floor) == ["", "Throne"]
  expect adventure.fill("E2", "E3", :floor) == ["", "Throne", "Crypt"]
}

test "a secret that's painted where the party has been is hidden like any other" {
  (secret, cover) = each((Tile.secret_door, Tile.rock), (Tile.trap(:dry), Tile.floor))
  var adventure = Adventure { dungeon: drawn("<.+.......") }
  for x in 1..10 {
    expect adventure.party.step(adventure.dungeon, Cell { x, y: 0 })
  }

  var plain = copy adventure
  adventure.paint([at("A3")], secret)
  plain.paint([at("A3")], cover)
  expect players_map(adventure.dungeon, adventure.party, 0)
    == players_map(plain.dungeon, plain.party, 0)
}

test "a secret door that's erased and painted again is undiscovered again" {
  var adventure = Adventure { dungeon: drawn("<S."), party: Party { found: Set.of([at("A2")]) } }
  adventure.paint([at("A2")], :rock)
  adventure.paint([at("A2")], :secret_door)
  expect adventure.party.found.is_empty()
}

test "a party that's buried goes back to the entrance, and stays there" {
  var adventure = Adventure { dungeon: drawn("<.") }
  expect adventure.party.step(adventure.dungeon, at("A2"))
  adventure.paint([at("A2")], :rock)
  adventure.paint([at("A2")], :floor)
  expect adventure.party.place(adventure.dungeon) == at("A1")
}

test "an adventure reads back from its file" {
  var adventure = two_rooms()
  adventure.paint([at("A4")], :entrance)
  expect adventure.party.step(adventure.dungeon, at("A5"))
  expect json.try_decode<Adventure>(json.encode(adventure)) == adventure
}

test "a room that the party has just seen stays on its map when rock falls in front of it, or on it" {
  var adventure = Adventure { dungeon: drawn("<+....") }
  expect adventure.party.step(adventure.dungeon, at("A2"))
  adventure.paint([at(each("A3", "A2"))], :rock)
  seen = adventure.party.seen(adventure.dungeon)
  expect ["A4", "A5", "A6"].all(label => seen.has(at(label)))
}

test "what a brighter lamp has shown stays on the map when rock falls" {
  var adventure = Adventure { dungeon: drawn("<......."), party: Party { lamp: :candle } }
  expect adventure.party.step(adventure.dungeon, at("A2"))
  adventure.party.change_lamp(adventure.dungeon, :lantern)
  adventure.paint([at("A3")], :rock)
  expect adventure.party.seen(adventure.dungeon).has(at("A8"))
}

test "a room that's dug beside the party, and then given a secret door, isn't on its map" {
  var adventure = Adventure { dungeon: drawn("<.") }
  expect adventure.party.step(adventure.dungeon, at("A2"))
  before = players_map(adventure.dungeon, adventure.party, 0)
  adventure.paint([at("A3"), at("A4"), at("A5")], :floor)
  adventure.paint([at("A3")], :secret_door)
  expect players_map(adventure.dungeon, adventure.party, 0) == before
}

test "traps that are painted on floor and shallow water change none of the players' maps" (
  seed: Int,
) {
  var dungeon = scattered(seed, side, a_bit_of_everything + List.filled(8, Tile.water))
  dungeon.paint(at("D4"), :entrance)
  var after = Adventure { dungeon }
  after.paint(dungeon.find(:floor) + dungeon.find(:water), :trap(:dry))
  expect players_scene(after.dungeon, after.party) == players_scene(dungeon, Party {})
  expect floor_plan(after.dungeon, after.party, 0) == floor_plan(dungeon, Party {}, 0)
}

test "water stays on every map and in a file, whatever things are put in it or moved out" (
  strokes: [(u8, u8); 16],
) {
  var adventure = Adventure { dungeon: drawn("<~~=/#~.#") }
  var wet = Set.of(adventure.dungeon.find(:water))
  for (place, pick) in strokes {
    (cell, symbol) = (Cell { x: 1 + place % 3, y: place % 2 }, "^$ggr~~.=#+>"[pick % 12])
    adventure.paint([cell], Tile.from_symbol(symbol) else panic("That isn't a tile."))
    match symbol {
      '~' => _ = wet.add(cell)
      '^' | '$' | 'g' | 'r' => {}
      else => _ = wet.swap_remove(cell)
    }
  }

  Adventure { dungeon, party, .. } = json.decode<Adventure>(json.encode(adventure))
  for map in [
    full_map(dungeon, party, 0),
    players_map(dungeon, party, 0),
    floor_plan(dungeon, party, 0),
  ] {
    shown =
      sheet.cells(0).filter(cell => wet.has(cell) and map.ground.contains(ground_path([cell])))
    expect map.water == ground_path(shown)
    expect map.marks.count(mark => mark.tile.noun() == "gold key") <= 1
  }
}

test "a thing that's painted over one in water is in water too, and one on deep water is on floor" {
  var adventure = Adventure { dungeon: drawn("~=.") }
  for (tile, after) in [(Tile.trap(:dry), "*^^"), (Tile.treasure(:dry), "%$$")] {
    adventure.paint([at("A1"), at("A2"), at("A3")], tile)
    expect adventure.dungeon == drawn(after)
  }

  adventure.paint([at("A1")], :key(:ruby, :dry))
  expect adventure.dungeon == drawn("2$$")
}

test "painting a key moves it from any level" {
  var adventure = Adventure { dungeon: drawn(key_below) }
  adventure.paint([at("B1")], :key(:gold, :dry))
  expect adventure.dungeon == drawn("<>G../g.#.. over .U./...")
}

test "a note stays on its own level, whatever is painted above or below it" {
  var adventure = Adventure { dungeon: drawn("../.. over ../.. over ../..") }
  for room in rooms.find(adventure.dungeon) { adventure.write_note(room, "{room.number}", "") }
  adventure.paint([at("A1", on: 2), at("A3", on: 2), at("B3", on: 2)], :floor)
  expect room_names(adventure) == ["1", "2", "3"]
  adventure.paint(sheet.cells(1), :rock)
  expect room_names(adventure) == ["1", "3"] and adventure.notes.size == 2
}

test "a level that's removed takes its keys, name and notes, and one that's added is blank" {
  var adventure = Adventure { dungeon: drawn("<r/.. over <g/^.") }
  for label in ["A2", "A1"] { expect adventure.party.step(adventure.dungeon, at(label)) }
  var upstairs = copy adventure
  upstairs.party.marker = none
  adventure.name_level(1, "Vault")
  adventure.write_note(rooms.find(adventure.dungeon)[1], "Hoard", "")
  expect adventure.party.come_in(adventure.dungeon, at("A1", on: 2))
  adventure.party.search(adventure.dungeon)
  expect adventure.party.step(adventure.dungeon, at("A2", on: 2))
  adventure.remove_level()
  adventure.dungeon.add_level()
  expect adventure == Adventure { ..upstairs, dungeon: drawn("<r/.. over #") }
}

test "a party that's on another level stays where it is when the bottom one is removed" {
  var adventure = Adventure { dungeon: drawn("<. over ..") }
  expect adventure.party.step(adventure.dungeon, at("A2"))
  before = copy adventure.party
  adventure.remove_level()
  expect adventure.party == before
}

test "levels, their names and a party below read back from a file" {
  var adventure = Adventure { dungeon: drawn("# over <./.. over #") }
  adventure.name_level(2, "The \"deep\"\n---\n")
  adventure.write_note(rooms.find(adventure.dungeon)[0], "Hall", "")
  expect adventure.party.step(adventure.dungeon, at("A2", on: 2))
  expect json.try_decode<Adventure>(json.encode(adventure)) == adventure
}
