import ../helpers { a_bit_of_everything, at, drawn, scattered }

// The pieces of a path, in an order that doesn't depend on how it was drawn.
fn pieces(path: Str) -> List<Text> { path.split('M').list()[1..].map(piece => "{piece}").sorted() }

test "the players' map inks each square that was seen, with its walls and symbol, and no more" (
  seed: Int,
  turns: [u8; 12],
) {
  dungeon = scattered(seed, 6, a_bit_of_everything + [:secret_door, :trap(:dry), :entrance])
  var party = wander(dungeon, turns)
  party.search(dungeon)
  var ground = "", water = "", deep_water = "", walls = "", symbols = List<(Cell, Text)>()
  for cell in party.seen(dungeon).keys().sorted_by(cell => (cell.y, cell.x)) {
    (x, y, tile) = (cell.x * 40, cell.y * 40, expected_tile(dungeon, party, cell))
    square = "M{x} {y}h40v40h-40z"
    ground.add(square)
    match tile {
      :floor => {}
      :water => water.add(square)
      :deep_water => deep_water.add(square)
      else => symbols.push((cell, tile.noun()))
    }

    if tile is :key(_, :wet) | :trap(:wet) | :treasure(:wet) { water.add(square) }

    sides = [
      (0, -1, "M{x} {y}h40"),
      (0, 1, "M{x} {y + 40}h40"),
      (-1, 0, "M{x} {y}v40"),
      (1, 0, "M{x + 40} {y}v40"),
    ]
    for (across, down, side) in sides {
      if is_seen_from(dungeon, party, cell, cell.moved(-across, -down)) { continue }
      if expected_tile(dungeon, party, cell.moved(across, down)) == :rock { walls.add(side) }
    }
  }

  map = players_map(dungeon, party, 0)
  expect [map.ground, map.water, map.deep_water, map.walls].map(path => pieces(path))
    == [ground, water, deep_water, walls].map(path => pieces(path))
  expect map.marks.map(mark => (mark.cell, mark.tile.noun())) == symbols
}

// Whether it's a shut door, and the party has seen ground at `front`, or failing any, a doorway.
fn is_seen_from(dungeon: Dungeon, party: Party, door: Cell, front: Cell) -> Bool {
  if not dungeon.at(door).is_door() or party.trodden.has(door) { return false }
  known = party.seen(dungeon).keys().filter(cell => cell.distance(door) == 1)
  if not known.has(front) { return false }
  if not dungeon.at(front).is_door() { return true }
  party.trodden.has(front) and known.all(cell => dungeon.at(cell).is_door())
}

fn expected_tile(dungeon: Dungeon, party: Party, cell: Cell) -> Tile {
  match dungeon.at(cell) {
    :secret_door if not party.found.has(cell) => :rock
    :trap(:dry) if not party.found.has(cell) => :floor
    :trap(:wet) if not party.found.has(cell) => :water
    else => dungeon.at(cell)
  }
}

test "an undiscovered secret door is a wall to the players, and a found one is a door" {
  dungeon = drawn("<S..")
  hidden = players_map(dungeon, Party {}, 0)
  expect hidden.walls == "M0 0h40M40 0v40M0 40h40M0 0v40"
  expect hidden == players_map(drawn("<"), Party {}, 0)
  found = players_map(dungeon, Party { found: Set.of([at("A2")]) }, 0)
  expect found.marks.map(mark => mark.tile) == [:entrance, :secret_door]
}

test "a party that wanders draws the same map whether or not there are secret doors" (
  seed: Int,
  turns: [u8; 12],
) {
  dungeon = scattered(seed, 6, a_bit_of_everything + [:secret_door, :secret_door, :entrance])
  plain = dungeon.repainted((_, tile) => if tile == :secret_door { :rock } else { tile })
  expect players_map(dungeon, wander(dungeon, turns), 0)
    == players_map(plain, wander(plain, turns), 0)
}
