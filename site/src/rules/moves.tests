import ./helpers { at, drawn, key_below }

const no_way = "The party knows no way there."

test "a tap says so if there's no known way, but not if the party is there already" {
  (label, place, remark) = each(("A1", "A1", ""), ("A2", "A2", ""), ("A4", "A1", no_way))
  dungeon = drawn("<.=.")
  var party = Party {}
  expect (tap(edit party, dungeon, at(label)) else "") == remark
  expect party.place(dungeon) == at(place)
}

test "only the game master's tap reveals a secret, or takes the party to another entrance" {
  dungeon = drawn("<S<")
  var party = Party {}
  for label in ["A2", "A3"] { expect tap(edit party, dungeon, at(label)) == no_way }
  expect party == Party {}
  for label in ["A2", "A3"] { expect masters_tap(edit party, dungeon, at(label)) is none }
  expect party.found.keys() == [at("A2")] and party.place(dungeon) == at("A3")
}

test "a search beside a secret door that has been found already turns up nothing" {
  var party = Party { found: Set.of([at("A2")]) }
  expect search(edit party, drawn("<S")) == "The search turns up nothing."
}

test "a tap goes round a trap that has been found, if there's a way round" {
  (text, searches, way, news) = each(
    ("<^./.g.", true, "B1 B2 B3 A3", "Picked up the gold key."),
    ("<^./.g.", false, "A2 A3", "Sprang a trap!"),
    ("<^.", true, "A2 A3", ""),
  )
  dungeon = drawn(text)
  var party = Party {}
  if searches { party.search(dungeon) }
  before = copy party
  expect tap(edit party, dungeon, at("A3")) is none
  expect party.trodden.map(cell => cell.label()).join(" ") == way
  expect travel.news(dungeon, before, party).join(" ") == news
}

test "stairs are taken only when asked, both ways, with the party's keys and lamp" {
  dungeon = drawn(key_below)
  var party = Party { lamp: :torch }
  expect take_stairs(edit party, dungeon) is none and party == Party { lamp: :torch }
  _ = drag(edit party, dungeon, at("A2"))
  expect party.place(dungeon) == at("A2") and party.seen(dungeon).all(cell => cell.level == 0)
  expect take_stairs(edit party, dungeon) is none and party.place(dungeon) == at("A2", on: 2)
  for label in ["B3", "A2"] { _ = tap(edit party, dungeon, at(label, on: 2)) }
  expect party.place(dungeon) == at("A2", on: 2)
  expect take_stairs(edit party, dungeon) is none
  expect drag(edit party, dungeon, at("A4")) is none
  expect party.place(dungeon) == at("A4") and party.lamp == :torch
}

test "stairs that aren't joined say so, and change nothing" {
  dungeon = drawn(each("<>", "<U", "<> over .>", "<> over U.", ".U over <U"))
  var party = Party {}
  _ = drag(edit party, dungeon, at("A2", on: party.level(dungeon) + 1))
  before = copy party
  expect take_stairs(edit party, dungeon) == "The stairs lead nowhere." and party == before
}

test "on another level, the game master's tap only reveals a secret or brings the party in" {
  dungeon = drawn("<>. over .U^S<")
  var party = Party {}
  _ = drag(edit party, dungeon, at("A2"))
  for _ in 0..2 { _ = take_stairs(edit party, dungeon) }
  before = copy party
  for label in ["A1", "A2"] {
    expect masters_tap(edit party, dungeon, at(label, on: 2)) is none
  }

  expect party == before
  _ = masters_tap(edit party, dungeon, at("A3", on: 2))
  expect party == Party { ..before, found: Set.of([at("A3", on: 2)]) }
  _ = masters_tap(edit party, dungeon, at("A5", on: 2))
  expect party.place(dungeon) == at("A5", on: 2)
}
