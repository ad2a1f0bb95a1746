import ./helpers { at, drawn }

const no_way = "The party knows no way there."

test "a tap says so if there's no known way, but not if the party is there already" {
  (label, place, remark) = each(("A1", "A1", ""), ("A2", "A2", ""), ("A4", "A1", no_way))
  dungeon = drawn("<.=.")
  var party = Party {}
  expect (tap(edit party, dungeon, at(label)) else "") == remark
  expect party.place(dungeon) == at(place)
}

test "only the game master's tap reveals a secret, or takes the party to another entrance" {
  dungeon = drawn("<S<")
  var party = Party {}
  for label in ["A2", "A3"] { expect tap(edit party, dungeon, at(label)) == no_way }
  expect party == Party {}
  for label in ["A2", "A3"] { expect masters_tap(edit party, dungeon, at(label)) is none }
  expect party.found.keys() == [at("A2")] and party.place(dungeon) == at("A3")
}

test "a search beside a secret door that has been found already turns up nothing" {
  var party = Party { found: Set.of([at("A2")]) }
  expect search(edit party, drawn("<S")) == "The search turns up nothing."
}
