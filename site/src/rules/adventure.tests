import ./drawing { floor_plan, full_map, players_map, players_scene }
import ./helpers { a_bit_of_everything, at, drawn, key_below, scattered }
import ./outline { ground_path }

test "painting a key moves it, and leaves the others" {
  var adventure = Adventure { dungeon: drawn("gr.") }
  adventure.paint([at("A3")], :key(:gold, :dry))
  expect adventure.dungeon == drawn(".rg")
}

test "a secret that's painted where the party has been is hidden like any other" {
  (secret, cover) = each((Tile.secret_door, Tile.rock), (Tile.trap(:dry), Tile.floor))
  var adventure = Adventure { dungeon: drawn("<.+.......") }
  for x in 1..10 {
    expect adventure.party.step(adventure.dungeon, Cell { x, y: 0 })
  }

  var plain = copy adventure
  adventure.paint([at("A3")], secret)
  plain.paint([at("A3")], cover)
  expect players_map(adventure.dungeon, adventure.party, 0)
    == players_map(plain.dungeon, plain.party, 0)
}

test "a secret door that's erased and painted again is undiscovered again" {
  var adventure = Adventure { dungeon: drawn("<S."), party: Party { found: Set.of([at("A2")]) } }
  adventure.paint([at("A2")], :rock)
  adventure.paint([at("A2")], :secret_door)
  expect adventure.party.found.is_empty()
}

test "a party that's buried goes back to the entrance, and stays there" {
  var adventure = Adventure { dungeon: drawn("<.") }
  expect adventure.party.step(adventure.dungeon, at("A2"))
  adventure.paint([at("A2")], :rock)
  adventure.paint([at("A2")], :floor)
  expect adventure.party.place(adventure.dungeon) == at("A1")
}

test "an adventure reads back from its file" {
  var adventure = Adventure {
    dungeon: drawn("###..#....../###..#......"),
    notes: [Note { cell: at("A4"), name: "Cell" }, Note { cell: at("A7"), name: "Hall" }],
  }

  adventure.paint([at("A4")], :entrance)
  expect adventure.party.step(adventure.dungeon, at("A5"))
  expect json.try_decode<Adventure>(json.encode(adventure)) == adventure
}

test "a room that the party has just seen stays on its map when rock falls in front of it, or on it" {
  var adventure = Adventure { dungeon: drawn("<+....") }
  expect adventure.party.step(adventure.dungeon, at("A2"))
  adventure.paint([at(each("A3", "A2"))], :rock)
  seen = adventure.party.seen(adventure.dungeon)
  expect ["A4", "A5", "A6"].all(label => seen.has(at(label)))
}

test "what a brighter lamp has shown stays on the map when rock falls" {
  var adventure = Adventure { dungeon: drawn("<......."), party: Party { lamp: :candle } }
  expect adventure.party.step(adventure.dungeon, at("A2"))
  adventure.party.change_lamp(adventure.dungeon, :lantern)
  adventure.paint([at("A3")], :rock)
  expect adventure.party.seen(adventure.dungeon).has(at("A8"))
}

test "a room that's dug beside the party, and then given a secret door, isn't on its map" {
  var adventure = Adventure { dungeon: drawn("<.") }
  expect adventure.party.step(adventure.dungeon, at("A2"))
  before = players_map(adventure.dungeon, adventure.party, 0)
  adventure.paint([at("A3"), at("A4"), at("A5")], :floor)
  adventure.paint([at("A3")], :secret_door)
  expect players_map(adventure.dungeon, adventure.party, 0) == before
}

test "traps that are painted on floor and shallow water change none of the players' maps" (
  seed: Int,
) {
  var dungeon = scattered(seed, 7, a_bit_of_everything + List.filled(8, Tile.water))
  dungeon.paint(at("D4"), :entrance)
  var after = Adventure { dungeon }
  after.paint(dungeon.find(:floor) + dungeon.find(:water), :trap(:dry))
  expect players_scene(after.dungeon, after.party) == players_scene(dungeon, Party {})
  expect floor_plan(after.dungeon, after.party, 0) == floor_plan(dungeon, Party {}, 0)
}

test "water stays on every map and in a file, whatever things are put in it or moved out" (
  strokes: [(u8, u8); 16],
) {
  var adventure = Adventure { dungeon: drawn("<~~=/#~.#") }
  var wet = Set.of(adventure.dungeon.find(:water))
  for (place, pick) in strokes {
    (cell, symbol) = (Cell { x: 1 + place % 3, y: place % 2 }, "^$ggr~~.=#+>"[pick % 12])
    adventure.paint([cell], Tile.from_symbol(symbol) else panic("That isn't a tile."))
    match symbol {
      '~' => _ = wet.add(cell)
      '^' | '$' | 'g' | 'r' => {}
      else => _ = wet.swap_remove(cell)
    }
  }

  Adventure { dungeon, party, .. } = json.decode<Adventure>(json.encode(adventure))
  for map in [
    full_map(dungeon, party, 0),
    players_map(dungeon, party, 0),
    floor_plan(dungeon, party, 0),
  ] {
    shown =
      sheet.cells(0).filter(cell => wet.has(cell) and map.ground.contains(ground_path([cell])))
    expect map.water == ground_path(shown)
    expect map.marks.count(mark => mark.tile.noun() == "gold key") <= 1
  }
}

test "a thing that's painted over one in water is in water too, and one on deep water is on floor" {
  var adventure = Adventure { dungeon: drawn("~=.") }
  for (tile, after) in [(Tile.trap(:dry), "*^^"), (Tile.treasure(:dry), "%$$")] {
    adventure.paint([at("A1"), at("A2"), at("A3")], tile)
    expect adventure.dungeon == drawn(after)
  }

  adventure.paint([at("A1")], :key(:ruby, :dry))
  expect adventure.dungeon == drawn("2$$")
}

test "painting a key moves it from any level" {
  var adventure = Adventure { dungeon: drawn(key_below) }
  adventure.paint([at("B1")], :key(:gold, :dry))
  expect adventure.dungeon == drawn("<>G../g.#.. over .U./...")
}

test "a level that's removed takes its keys, name and notes, and one that's added is blank" {
  var adventure = Adventure { dungeon: drawn("<r/.. over <g/^.") }
  for label in ["A2", "A1"] { expect adventure.party.step(adventure.dungeon, at(label)) }
  var upstairs = copy adventure
  upstairs.party.marker = none
  adventure.name_level(1, "Vault")
  adventure.write_note(rooms.find(adventure.dungeon)[1], "Hoard", "")
  expect adventure.party.come_in(adventure.dungeon, at("A1", on: 2))
  adventure.party.search(adventure.dungeon)
  expect adventure.party.step(adventure.dungeon, at("A2", on: 2))
  adventure.remove_level()
  adventure.dungeon.add_level()
  expect adventure == Adventure { ..upstairs, dungeon: drawn("<r/.. over #") }
}

test "a party that's on another level stays where it is when the bottom one is removed" {
  var adventure = Adventure { dungeon: drawn("<. over ..") }
  expect adventure.party.step(adventure.dungeon, at("A2"))
  before = copy adventure.party
  adventure.remove_level()
  expect adventure.party == before
}

test "levels, their names and a party below read back from a file" {
  var adventure = Adventure { dungeon: drawn("# over <./.. over #") }
  adventure.name_level(2, "The \"deep\"\n---\n")
  adventure.write_note(rooms.find(adventure.dungeon)[0], "Hall", "")
  expect adventure.party.step(adventure.dungeon, at("A2", on: 2))
  expect json.try_decode<Adventure>(json.encode(adventure)) == adventure
}
