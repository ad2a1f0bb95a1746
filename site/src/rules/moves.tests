import ./helpers { at, drawn }

const no_way = "The party knows no way there."

test "a tap says so if there's no known way, but not if the party is there already" {
  (label, place, remark) = each(("A1", "A1", ""), ("A2", "A2", ""), ("A4", "A1", no_way))
  dungeon = drawn("<.=.")
  var party = Party {}
  expect (tap(edit party, dungeon, at(label)) else "") == remark
  expect party.place(dungeon) == at(place)
}

test "only the game master's tap reveals a secret, or takes the party to another entrance" {
  dungeon = drawn("<S<")
  var party = Party {}
  for label in ["A2", "A3"] { expect tap(edit party, dungeon, at(label)) == no_way }
  expect party == Party {}
  for label in ["A2", "A3"] { expect masters_tap(edit party, dungeon, at(label)) is none }
  expect party.found.keys() == [at("A2")] and party.place(dungeon) == at("A3")
}

test "a search beside a secret door that has been found already turns up nothing" {
  var party = Party { found: Set.of([at("A2")]) }
  expect search(edit party, drawn("<S")) == "The search turns up nothing."
}

test "a tap goes round a trap that has been found, if there's a way round" {
  (text, searches, way, news) = each(
    ("<^.\n.g.", true, "B1 B2 B3 A3", "Picked up the gold key."),
    ("<^.\n.g.", false, "A2 A3", "Sprang a trap!"),
    ("<^.", true, "A2 A3", ""),
  )
  dungeon = drawn(text)
  var party = Party {}
  if searches { party.search(dungeon) }
  before = copy party
  expect tap(edit party, dungeon, at("A3")) is none
  expect party.trodden.map(cell => cell.label()).join(" ") == way
  expect travel.news(dungeon, before, party).join(" ") == news
}
