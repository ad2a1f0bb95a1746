import ./helpers { drawn }

test "each room is listed under the key that opens it" {
  survey = Survey(drawn("..G<r+..Rg.J..\n..#..#..#..#.."))
  expect survey.stages() == [
    Stage { lock: none, rooms: [2, 3] },
    Stage { lock: :ruby, rooms: [4] },
    Stage { lock: :gold, rooms: [1] },
  ]
  expect survey.unreached_rooms() == [5]
}
