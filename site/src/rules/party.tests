import ./helpers { at, drawn }

// A party that has tried to step to each of these cells in turn.
fn after_steps(dungeon: Dungeon, labels: Str, lamp: Lamp = :lantern) -> Party {
  var party = Party { lamp }
  for label in labels.words() { _ = party.step(dungeon, at(label)) }
  party
}

fn names(cells: Set<Cell>) -> Text { cells.map(cell => cell.label()).sorted().join(" ") }

test "the party starts at the entrance, and sees nothing without one" {
  expect Party {}.place(drawn("..<")) == at("A3")
  expect Party {}.seen(drawn("...")).is_empty()
}

test "what has been seen is remembered after the light moves on" {
  dungeon = drawn("<........")
  party = after_steps(dungeon, "A2 A3 A4 A5", lamp: :candle)
  expect names(party.in_view(dungeon)) == "A3 A4 A5 A6 A7"
  expect names(party.seen(dungeon)) == "A1 A2 A3 A4 A5 A6 A7"
}

test "a dimmer lamp forgets nothing" {
  dungeon = drawn("<........")
  var party = after_steps(dungeon, "A2")
  party.change_lamp(dungeon, :candle)
  expect party.in_view(dungeon).size == 4 and party.seen(dungeon).size == 8
}

test "a door hides what's behind it until it's opened, and then stays open" {
  dungeon = drawn("<+..")
  expect names(Party {}.in_view(dungeon)) == "A1 A2"
  expect names(after_steps(dungeon, "A2 A1").in_view(dungeon)) == "A1 A2 A3 A4"
}

test "a door isn't seen through a corner, or beyond the lamp's range" {
  expect names(Party {}.in_view(drawn("<#/#+"))) == "A1"
  expect names(Party { lamp: :candle }.in_view(drawn("<..+"))) == "A1 A2 A3"
}

test "a door isn't seen from behind the wall that it's in" {
  dungeon = drawn("<.../..../##+#")
  expect Party {}.in_view(dungeon).has(at("C3"))
  behind = drawn("<./../../#./+.")
  expect Party {}.in_view(behind).has(at("E2")) and not Party {}.in_view(behind).has(at("E1"))
}

test "a locked door needs its own key" {
  dungeon = drawn("gr<G.")
  expect after_steps(dungeon, "A2 A3 A4").place(dungeon) == at("A3")
  expect after_steps(dungeon, "A2 A1 A2 A3 A4").place(dungeon) == at("A4")
}

test "a secret door is a wall until it's found" {
  dungeon = drawn("<S.")
  var party = Party {}
  expect names(party.in_view(dungeon)) == "A1"
  expect not party.step(dungeon, at("A2"))
  party.search(dungeon)
  expect names(party.in_view(dungeon)) == "A1 A2"
  expect party.step(dungeon, at("A2"))
}

test "a search reaches one cell, and not through a corner" {
  dungeon = drawn("^##/#<.^/##S")
  var party = Party {}
  party.search(dungeon)
  expect names(party.found) == "C3"
}

test "a trap is found by stepping on it" {
  expect names(after_steps(drawn("<^^"), "A2").found) == "A2"
}

test "a revealed secret door goes on the map if its wall is there, though it's out of sight" {
  dungeon = drawn("S<.........S")
  var party = after_steps(dungeon, "A3 A4 A5", lamp: :candle)
  for label in ["A1", "A12"] { party.discover(dungeon, at(label)) }
  expect names(party.seen(dungeon)) == "A1 A2 A3 A4 A5 A6 A7"
}

test "the party starts at the topmost entrance of the highest level that has one" {
  expect Party {}.place(drawn(".. over ../.</<. over <.")) == at("B2", on: 2)
}

test "light and a search stay on the party's level" {
  dungeon = drawn("^^/^^ over <./.^ over ^^/^^")
  var party = Party {}
  party.search(dungeon)
  expect party.found.keys() == [at("B2", on: 2)]
  expect party.seen(dungeon).size == 4 and party.seen(dungeon).all(cell => cell.level == 1)
}
