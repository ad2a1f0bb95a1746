import ./helpers { at, drawn }

test "keys are collected in the order that the doors allow" {
  reach = explore(drawn("gR.<r.G.J."))
  expect reach.keys == [:ruby, :gold]
  expect ["A6", "A1", "A8"].map(label => reach.stages.get(at(label)) else -1) == [0, 1, 2]
  expect not reach.has(at("A9")) and not reach.has(at("A10"))
}

test "water can be waded, but deep water can't" {
  expect explore(drawn("<~.=.")).route == [at("A1"), at("A2"), at("A3")]
}

test "nobody squeezes between two corners" { expect explore(drawn("<#/#.")).route == [at("A1")] }

test "any entrance is a way in, and without one there's none" {
  expect explore(drawn("<g#<G.")).has(at("A6"))
  expect explore(drawn("...")).route.is_empty()
}

test "a secret door is a way through, unless it's avoided" {
  expect explore(drawn("<S.")).has(at("A3"))
  expect not explore(drawn("<S."), avoided: [:secret_door]).has(at("A3"))
}

test "a key that's found early is counted when its door is" {
  expect explore(drawn("<rgG.R.")).keys == [:gold, :ruby]
}
