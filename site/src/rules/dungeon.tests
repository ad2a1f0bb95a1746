import ./helpers { a_bit_of_everything, at, drawn, scattered }

test "a drawing is read cell by cell, and the rest is rock" {
  dungeon = drawn("<.G\n#g")
  expect dungeon.at(at("A3")) == :locked_door(:gold)
  expect dungeon.find(:key(:gold, :dry)) == [at("B2")]
  expect dungeon.at(at("B3")) == :rock
  expect dungeon.at(Cell { x: -1, y: 1 }) == :rock
}

test "paint that misses the sheet doesn't wrap to the next row" {
  var dungeon = Dungeon.solid_rock()
  dungeon.paint(Cell { x: columns, y: 0 }, :floor)
  expect dungeon == Dungeon.solid_rock()
}

test "a dungeon reads back from its text" (seed: Int) {
  dungeon = scattered(seed, columns, a_bit_of_everything)
  expect Dungeon.read("{dungeon}") == dungeon
}

test "text that doesn't fit the sheet, or has an unknown symbol, is refused" {
  expect Dungeon.read(".".repeat(37)) is none
  expect Dungeon.read(".\n".repeat(27)) is none
  expect Dungeon.read("..?") is none
}
