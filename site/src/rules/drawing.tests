import random
import ./helpers { a_bit_of_everything, at, drawn, scattered }

test "walls go round the open cells, and not between them" {
  expect full_map(drawn("#.+"), Party {}, 0).walls
    == "M40 0h40M40 40h40M40 0v40" + "M80 0h40M120 0v40M80 40h40"
}

test "each kind of water is drawn where it was painted" {
  map = full_map(drawn("~/="), Party {}, 0)
  expect (map.water, map.deep_water) == ("M0 0h40v40h-40z", "M0 40h40v40h-40z")
}

// The pieces of a path, in an order that doesn't depend on how it was drawn.
fn pieces(path: Str) -> List<Text> { path.split('M').list()[1..].map(piece => "{piece}").sorted() }

test "the players' map inks each square that was seen, with its walls and symbol, and no more" (
  seed: Int,
  turns: [u8; 12],
) {
  dungeon = scattered(seed, 6, a_bit_of_everything + [:secret_door, :trap(:dry), :entrance])
  var party = wander(dungeon, turns)
  party.search(dungeon)
  var ground = "", water = "", deep_water = "", walls = "", symbols = List<(Cell, Text)>()
  for cell in party.seen(dungeon).keys().sorted_by(cell => (cell.y, cell.x)) {
    (x, y, tile) = (cell.x * 40, cell.y * 40, expected_tile(dungeon, party, cell))
    square = "M{x} {y}h40v40h-40z"
    ground.add(square)
    match tile {
      :floor => {}
      :water => water.add(square)
      :deep_water => deep_water.add(square)
      else => symbols.push((cell, tile.noun()))
    }

    if tile is :key(_, :wet) | :trap(:wet) | :treasure(:wet) { water.add(square) }

    sides = [
      (0, -1, "M{x} {y}h40"),
      (0, 1, "M{x} {y + 40}h40"),
      (-1, 0, "M{x} {y}v40"),
      (1, 0, "M{x + 40} {y}v40"),
    ]
    for (across, down, side) in sides {
      if is_seen_from(dungeon, party, cell, cell.moved(-across, -down)) { continue }
      if expected_tile(dungeon, party, cell.moved(across, down)) == :rock { walls.add(side) }
    }
  }

  map = players_map(dungeon, party, 0)
  expect [map.ground, map.water, map.deep_water, map.walls].map(path => pieces(path))
    == [ground, water, deep_water, walls].map(path => pieces(path))
  expect map.marks.map(mark => (mark.cell, mark.tile.noun())) == symbols
}

// Whether it's a shut door, and the party has seen ground at `front`, or failing any, a doorway.
fn is_seen_from(dungeon: Dungeon, party: Party, door: Cell, front: Cell) -> Bool {
  if not dungeon.at(door).is_door() or party.trodden.has(door) { return false }
  known = party.seen(dungeon).keys().filter(cell => cell.distance(door) == 1)
  if not known.has(front) { return false }
  if not dungeon.at(front).is_door() { return true }
  party.trodden.has(front) and known.all(cell => dungeon.at(cell).is_door())
}

fn expected_tile(dungeon: Dungeon, party: Party, cell: Cell) -> Tile {
  match dungeon.at(cell) {
    :secret_door if not party.found.has(cell) => :rock
    :trap(:dry) if not party.found.has(cell) => :floor
    :trap(:wet) if not party.found.has(cell) => :water
    else => dungeon.at(cell)
  }
}

test "a door lies across its passage, even as half of a pair" {
  expect full_map(drawn(".+."), Party {}, 0).marks.map(mark => mark.is_turned) == [true]
  expect full_map(drawn("../++/.."), Party {}, 0).marks.map(mark => mark.is_turned)
    == [false, false]
}

test "an undiscovered secret door is a wall to the players, and a found one is a door" {
  dungeon = drawn("<S..")
  hidden = players_map(dungeon, Party {}, 0)
  expect hidden.walls == "M0 0h40M40 0v40M0 40h40M0 0v40"
  expect hidden == players_map(drawn("<"), Party {}, 0)
  found = players_map(dungeon, Party { found: Set.of([at("A2")]) }, 0)
  expect found.marks.map(mark => mark.tile) == [:entrance, :secret_door]
}

test "the floor plan leaves out secret rooms, traps, keys, treasure and locks" {
  expect floor_plan(drawn("<^gG$S..#.."), Party {}, 0) == full_map(drawn("<..+."), Party {}, 0)
}

test "the floor plan has a secret room once its door is found, or if it has an entrance of its own" {
  expect floor_plan(drawn("<S."), Party { found: Set.of([at("A2")]) }, 0)
    == full_map(drawn("<S."), Party {}, 0)
  expect floor_plan(drawn("<S.<"), Party {}, 0) == full_map(drawn("<#.<"), Party {}, 0)
}

test "a party that wanders draws the same map whether or not there are secret doors" (
  seed: Int,
  turns: [u8; 12],
) {
  dungeon = scattered(seed, 6, a_bit_of_everything + [:secret_door, :secret_door, :entrance])
  plain = dungeon.repainted((_, tile) => if tile == :secret_door { :rock } else { tile })
  expect players_map(dungeon, wander(dungeon, turns), 0)
    == players_map(plain, wander(plain, turns), 0)
}

fn wander(dungeon: Dungeon, turns: [u8]) -> Party {
  var party = Party {}
  for turn in turns {
    place = party.place(dungeon) else break
    _ = party.step(dungeon, place.neighbors()[turn % 4])
  }

  party
}

test "a thing in water is drawn over the same water, with its ripple" {
  expect Drawing { ..full_map(drawn("*%1"), Party {}, 0), marks: [] }
    == full_map(drawn("~~~"), Party {}, 0)
}

test "the legend has a thing once, in water or out of it, and has its water" {
  expect full_map(drawn("^*$%g1"), Party {}, 0).legend().map(tile => tile.noun())
    == ["trap", "treasure", "water", "gold key"]
}

test "a false door looks like a real one to the players, until they open it" {
  (fake, real) = (drawn("<.+#/..##"), drawn("<.+./..##"))
  var party = Party {}
  expect players_map(fake, party, 0) == players_map(real, party, 0)
  back_wall = "M120 0v40"
  expect full_map(fake, party, 0).walls.contains(back_wall)
  expect floor_plan(fake, party, 0).walls.contains(back_wall)
  expect party.step(fake, at("A2")) and party.step(fake, at("A3"))
  expect players_map(fake, party, 0).walls.contains(back_wall)
}

test "what's behind a shut door that's been seen from one side isn't on the players' map" (
  seed: Int,
  turns: [u8; 12],
) {
  dungeon = scattered(seed, 6, a_bit_of_everything + List.filled(12, Tile.door) + [:entrance])
  var party = wander(dungeon, turns)
  party.search(dungeon)
  seen = party.seen(dungeon)
  for door in seen {
    if not dungeon.at(door).is_door() or party.trodden.has(door) { continue }
    [front] = door.neighbors().filter(cell => seen.has(cell)) else continue
    behind = door.moved(door.x - front.x, door.y - front.y)
    if behind.neighbors().count(cell => seen.has(cell)) > 1 { continue }
    var other = copy dungeon
    other.paint(behind, if dungeon.at(behind) == :rock { :floor } else { :rock })

    // The lamp may reach that square by a line that misses the door.
    if not party.seen(other).same_as(seen) { continue }
    expect players_map(other, party, 0) == players_map(dungeon, party, 0)
  }
}

test "a false door that's just past an open one isn't given away either" {
  var party = Party {}
  expect party.step(drawn("<++"), at("A2"))
  expect players_map(drawn("<++"), party, 0) == players_map(drawn("<++."), party, 0)
}

test "a double door keeps the walls at its sides, shut or half open" {
  dungeon = drawn("<+./.+.")
  var party = Party {}
  for label in ["B1", "B2"] {
    expect party.step(dungeon, at(label))
    map = players_map(dungeon, party, 0)
    expect map.walls.contains("M40 0h40") and map.walls.contains("M40 80h40")
    expect map.marks.count(mark => mark.is_turned) == 2
  }
}

test "a level is drawn as it would be by itself" (seed: Int) {
  dungeon = scattered(seed, 5, a_bit_of_everything, levels: 3)
  for level, plan in "{dungeon}".split_text("\n---\n").list() {
    map = full_map(dungeon, Party {}, level)
    marks = map.marks.map(mark => Mark { ..mark, cell: mark.cell.on_level(0) })
    expect Drawing { ..map, marks } == full_map(drawn(plan), Party {}, 0)
  }
}

test "the floor plan follows joined stairs both ways, and no others" {
  dungeon = drawn("#.>#. over <>U#U over .U#.. over ..")
  expect [0, 1, 2, 3].map(level => floor_plan(dungeon, Party {}, level))
    == [0, 1, 2, 3].map(level => full_map(drawn("#.> over <>U over .U"), Party {}, level))
}

// A slow model, which trims the sheet a row or a column at a time while it has two bare ones.
fn trimmed_to(maps: [Drawing]) -> Frame {
  inked = sheet.cells(0)
    .filter(cell => maps.any(map => map.ground.contains("M{cell.x * 40} {cell.y * 40}h")))
  var left = 0, right = 35, top = 0, bottom = 25
  if inked.is_empty() { return Frame { left, right, top, bottom } }
  while inked.all(cell => cell.x > left + 1) { left += 1 }
  while inked.all(cell => cell.x < right - 1) { right -= 1 }
  while inked.all(cell => cell.y > top + 1) { top += 1 }
  while inked.all(cell => cell.y < bottom - 1) { bottom -= 1 }
  Frame { left, right, top, bottom }
}

test "each printout's frame fits the ground that's inked on its pages" (seed: Int) {
  set_time_limit(120s)
  var dice = random.new(~seed)
  patches = scattered(seed, 1 + dice.below(4), a_bit_of_everything + [:entrance, :rock], levels: 2)
  shifts = List.filled_by(2, _ => (dice.below(38) - 2, dice.below(28) - 2))
  dungeon = patches.repainted(
    (cell, _) => patches.at(cell.moved(-shifts[cell.level].0, -shifts[cell.level].1))
  )
  party = Party { found: Set.of(dungeon.find(:secret_door).filter(_ => dice.chance(0.5))) }
  expect full_frame(dungeon) == trimmed_to([0, 1].map(level => full_map(dungeon, party, level)))
  expect plan_frame(dungeon, party)
    == trimmed_to([0, 1].map(level => floor_plan(dungeon, party, level)))
}
