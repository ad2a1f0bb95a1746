import ./helpers { a_bit_of_everything, at, drawn, scattered }

test "a drawing is read cell by cell, and the rest is rock" {
  dungeon = drawn("<.G/#g")
  expect dungeon.at(at("A3")) == :locked_door(:gold)
  expect dungeon.find(:key(:gold, :dry)) == [at("B2")]
  expect dungeon.at(at("B3")) == :rock
  expect dungeon.at(Cell { x: -1, y: 1 }) == :rock
}

test "paint that misses the sheet doesn't wrap to the next row" {
  var dungeon = Dungeon.solid_rock()
  dungeon.paint(Cell { x: columns, y: 0 }, :floor)
  expect dungeon == Dungeon.solid_rock()
}

test "a dungeon reads back from its text" (seed: Int) {
  dungeon = scattered(seed, columns, a_bit_of_everything)
  expect Dungeon.read("{dungeon}") == dungeon
}

test "text that doesn't fit the sheet, or has an unknown symbol, is refused" {
  expect Dungeon.read(".".repeat(37)) is none
  expect Dungeon.read(".\n".repeat(27)) is none
  expect Dungeon.read("..?") is none
}

test "each level has its own tiles, and there's rock above and below them all" {
  dungeon = drawn(".< over <g")
  expect dungeon.level_count() == 2 and dungeon.find(:entrance) == [at("A2"), at("A1", on: 2)]
  expect [0, 1, 2, 3].map(level => dungeon.at(at("A2", on: level)))
    == [:rock, :entrance, :key(:gold, :dry), :rock]
  expect dungeon.cells() == sheet.cells(0) + sheet.cells(1)
}

test "up to six levels read back from their text, blank or not, and seven are refused" (seed: Int) {
  for levels in 1..=6 {
    dungeon = scattered(seed, seed.floor_mod(3), a_bit_of_everything, levels: levels)
    expect Dungeon.read("{dungeon}") == dungeon
  }

  expect Dungeon.read(level_break.repeat(6)) is none
}
