import ./drawing
import ./helpers { at, crowded, drawn, scattered }

fn places_in(plan: Str) -> List<Place> { places(drawn(plan), rooms.find(drawn(plan))) }

test "a number goes in the middle, but not on top of anything" {
  bare = drawn(".../.../...")
  expect middle(rooms.find(bare)[0], bare) == at("B2")
  pool = drawn(".~~/~g~/~~~")
  expect middle(rooms.find(pool)[0], pool) == at("A1")
}

test "a room with no square to spare has its number on the rock beside it, pointing to it" {
  expect places_in("<.+g/..##")[1] == Place { cell: at("A5"), target: at("A4") }
  expect places_in("<+..#/##..#")[0] == Place { cell: at("B1"), target: at("A1") }
  expect places_in("$$/$$")[0] == Place { cell: at("A3"), target: at("A2") }
}

test "a number keeps off a wall that's shared with another room, if it can" {
  expect places_in("#../#../#/+$")[1].cell == at("D3")
}

test "two closets don't write their numbers on the one square of rock between them" {
  expect places_in("<+/#/$+").map(place => place.cell) == [at("B1"), at("D1")]
}

test "a room that's ringed by doors has its number beyond them" {
  expect places_in("#/#++++/#+$$+/#+$$+/#++++")[0] == Place { cell: at("A3"), target: at("C3") }
}

test "each number has a square of its own in the full map's picture, in its room or pointing to it" (
  seed: Int,
) {
  dungeon = scattered(seed, 12, crowded)
  (all_rooms, frame) = (rooms.find(dungeon), drawing.full_frame(dungeon))
  found = places(dungeon, all_rooms)
  expect Set.of(found.map(place => place.cell)).size == all_rooms.size
  for index, Place { cell, target } in found {
    expect all_rooms[index].cells.has(target else cell)
    expect frame.left - 1 <= cell.x <= frame.right + 1
    expect frame.top - 1 <= cell.y <= frame.bottom + 1
  }
}
