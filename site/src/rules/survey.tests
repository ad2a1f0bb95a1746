import ./helpers { drawn, key_below }

test "each room is listed under the key that opens it" {
  survey = Survey(drawn("..G<r+..Rg.J../..#..#..#..#.."))
  expect survey.stages() == [
    Stage { lock: none, rooms: [2, 3] },
    Stage { lock: :ruby, rooms: [4] },
    Stage { lock: :gold, rooms: [1] },
  ]
  expect survey.unreached_rooms() == [5]
}

test "the order of the keys covers every level" {
  survey = Survey(drawn(key_below))
  expect survey.stages() == [Stage { lock: none, rooms: [1, 3] }, Stage { lock: :gold, rooms: [2] }]
  expect survey.rooms.map(room => room.level) == [0, 0, 1]
}
