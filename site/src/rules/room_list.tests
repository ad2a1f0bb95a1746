import ./helpers { drawn }
import ./survey { Stage }

fn facts(text: Str) -> List<Text> {
  entries(Adventure { dungeon: drawn(text) }, Survey(drawn(text))).map(entry => entry.facts)
}

test "a room names each key that it needs, and no other" {
  expect facts("<g/rjG.R../#####..").last() == "Ruby door. Needs the gold and ruby keys."
}

test "a room with two locked doors needs neither key in particular" {
  expect facts("<gG../r.R..")[1]
    == "Gold door, ruby door. Needs a key, and there's a choice of them."
}

// All that's said about getting to two rooms that are joined by this passage.
fn access_through(passage: Str) -> (List<Stage>, List<Int>, List<List<Text>>) {
  findings = Survey(drawn("..{passage}../g<{"#".repeat(passage.size)}.."))
  (
    findings.stages(),
    findings.unreached_rooms(),
    findings.rooms.map(room => access(findings, room)),
  )
}

test "what it takes to reach a room doesn't depend on the length of the passage to it" (
  picks: [u8; 4],
) {
  symbols = [".", "=", "=", "+", "S", "G", "R", "r", "<"]
  passage = picks.map(pick => symbols[Int(pick) % symbols.size]).join("")
  expect access_through(passage) == access_through("....{passage}....")
}

test "things in water are counted with those on floor, and their water is listed" {
  expect facts("<^*/1..") == ["Entrance, 2 traps, water, gold key."]
}
