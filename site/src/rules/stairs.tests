import ./helpers { at, drawn }

test "stairs are joined only to the other kind, on the same square of the next level" {
  dungeon = drawn(">>U>. over U.>>U over .UU")
  ends = dungeon.cells().filter_map(cell => other_end(dungeon, cell).map(end => (cell, end)))
  expect ends == [
    (at("A1"), at("A1", on: 2)),
    (at("A1", on: 2), at("A1")),
    (at("A3", on: 2), at("A3", on: 3)),
    (at("A3", on: 3), at("A3", on: 2)),
  ]
}

test "a level awaits the other end of each flight that points at it and isn't joined" {
  dungeon = drawn(">>U>. over U.... over .UU>")
  expect awaited(dungeon, 0) == []
  expect awaited(dungeon, 1).map(((cell, tile)) => "{tile.noun()} at {dungeon.label(cell)}") == [
    "stairs up at A2 on level 2",
    "stairs up at A4 on level 2",
    "stairs down at A2 on level 2",
    "stairs down at A3 on level 2",
  ]
  expect awaited(dungeon, 2) == []
}
