import ./helpers { drawn }

fn facts(text: Str) -> List<Text> {
  entries(Adventure { dungeon: drawn(text) }, Survey(drawn(text))).map(entry => entry.facts)
}

test "a room names each key that it needs, and no other" {
  expect facts("<g\nrjG.R..\n#####..").last() == "Ruby door. Needs the gold and ruby keys."
}

test "a room with two locked doors needs neither key in particular" {
  expect facts("<gG..\nr.R..")[1]
    == "Gold door, ruby door. Needs a key, and there's a choice of them."
}
