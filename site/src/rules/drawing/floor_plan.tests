import ../helpers { at, drawn }

test "the floor plan leaves out secret rooms, traps, keys, treasure and locks" {
  expect floor_plan(drawn("<^gG$S..#.."), Party {}, 0) == full_map(drawn("<..+."), Party {}, 0)
}

test "the floor plan has a secret room once its door is found, or if it has an entrance of its own" {
  expect floor_plan(drawn("<S."), Party { found: Set.of([at("A2")]) }, 0)
    == full_map(drawn("<S."), Party {}, 0)
  expect floor_plan(drawn("<S.<"), Party {}, 0) == full_map(drawn("<#.<"), Party {}, 0)
}

test "the floor plan follows joined stairs both ways, and no others" {
  dungeon = drawn("#.>#. over <>U#U over .U#.. over ..")
  expect [0, 1, 2, 3].map(level => floor_plan(dungeon, Party {}, level))
    == [0, 1, 2, 3].map(level => full_map(drawn("#.> over <>U over .U"), Party {}, level))
}
