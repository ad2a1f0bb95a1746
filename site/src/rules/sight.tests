import ./helpers { at, drawn, scattered }

fn lit_from(text: Str, lamp: Str, range: Int = 20) -> Text {
  lit(drawn(text), at(lamp), range).map(cell => cell.label()).join(" ")
}

test "sight doesn't slip between two rocks that touch at a corner, in any direction" {
  expect lit_from(".#./#.#/.#.", "B2") == "B2"
}

test "a diagonal wall is as solid as a straight one" {
  expect lit_from("...#/..#./.#../#...", "A1") == "A1 A2 A3 B1 B2 C1"
}

test "sight grazes a single corner, on either side" {
  expect lit_from(".#/..", "A1") == "A1 B1 B2"
  expect lit_from("../#.", "A1") == "A1 A2 B2"
}

test "every kind of door stops light, and water doesn't" {
  expect lit_from(".~={each("+", "S", "G")}.", "A1") == "A1 A2 A3"
}

test "a lamp lights a round pool" {
  open_ground = scattered(0, 9, [:floor])
  expect lit(open_ground, at("E5"), 1).size == 9
  expect lit(open_ground, at("E5"), 2).size == 21
  expect lit_from(".......", "A1", range: 3) == "A1 A2 A3 A4"
}

// A slow model. It visits every point at which the line could cross a grid line, and one between
// each two. The line is blocked inside a rock, and at a corner where opposite cells are rock.
fn is_seen_by_model(dungeon: Dungeon, from: Cell, to: Cell) -> Bool {
  (across, down) = (to.x - from.x, to.y - from.y)
  steps = 4 * max(across.abs(), 1) * max(down.abs(), 1)
  for step in 0..=steps {
    x = from.x * steps + steps / 2 + across * step
    y = from.y * steps + steps / 2 + down * step
    cell = Cell { x: x / steps, y: y / steps }
    is_blocked = if x % steps == 0 and y % steps == 0 {
      are_rock(dungeon, [cell, cell.moved(-1, -1)])
        or are_rock(dungeon, [cell.moved(-1, 0), cell.moved(0, -1)])
    } else {
      are_rock(dungeon, [cell])
    }

    if is_blocked { return false }
  }

  true
}

fn are_rock(dungeon: Dungeon, cells: [Cell]) -> Bool {
  cells.all(cell => dungeon.at(cell) == :rock)
}

test "sight matches plain geometry, and is the same both ways" (seed: Int, x: u8, y: u8) {
  dungeon = scattered(seed, 9, [:floor, :floor, :floor, :rock])
  lamp = Cell { x: x % 9, y: y % 9 }
  ground = dungeon.find(:floor)
  expect lit(dungeon, lamp, 20) == ground.filter(cell => is_seen_by_model(dungeon, lamp, cell))
  expect ground.all(cell => can_see(dungeon, lamp, cell) == can_see(dungeon, cell, lamp))
}
