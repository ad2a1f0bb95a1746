import random
import ./helpers { at, drawn, scattered }
import ./tiles { Tile }

fn dragged(dungeon: Dungeon, labels: Str) -> Party {
  var party = Party { lamp: :candle }
  for label in labels.words() { walk_toward(edit party, dungeon, at(label)) }
  party
}

test "a quick drag reveals all that it passes" {
  dungeon = drawn("<............")
  expect dragged(dungeon, "A13").seen(dungeon).size == 13
}

test "a drag across a wall stops at it, though there's a way round" {
  dungeon = drawn("<.#./#.#./#...")
  expect dragged(dungeon, "A4").place(dungeon) == at("A2")
}

test "a drag slides along a wall" {
  dungeon = drawn("<##/...")
  expect dragged(dungeon, "B3").place(dungeon) == at("B3")
}

test "a tap goes round by a known way, but not to a place that hasn't been seen" {
  dungeon = drawn("<.#./#.#./#...")
  var party = Party {}
  walk_known_way(edit party, dungeon, at("A4"))
  expect party == Party {}
  party = dragged(dungeon, "C2 C4 A4")
  walk_known_way(edit party, dungeon, at("A1"))
  expect party.place(dungeon) == at("A1")
}

test "a tap doesn't take a way that hasn't been seen, though its end is in sight" {
  dungeon = drawn("<=./.#./...")
  var party = Party {}
  walk_known_way(edit party, dungeon, at("A3"))
  expect party.seen(dungeon).has(at("A3")) and party == Party {}
}

test "a tap opens no door on its way" {
  dungeon = drawn("<+./...")
  var party = dragged(dungeon, "B1 B3 A3")
  walk_known_way(edit party, dungeon, at("A1"))
  expect party.place(dungeon) == at("A1") and not party.trodden.has(at("A2"))
}

test "the news tells of keys, locks and traps" {
  dungeon = drawn("<gG^.")
  expect news(dungeon, Party {}, dragged(dungeon, "A5"))
    == ["Picked up the gold key.", "Unlocked the gold door.", "Sprang a trap!"]
}

test "a lock and deep water are explained, and a secret door isn't" {
  expect obstacle(Party {}, drawn("<R."), at("A3")) == "The door needs the ruby key."
  expect obstacle(Party {}, drawn("<=."), at("A3")) == "The water is too deep."
  expect obstacle(Party {}, drawn("<S."), at("A3")) is none
}

// A slow model: the fewest steps from one cell to another, if only those in `open` may be entered.
fn fewest_steps(from: Cell, to: Cell, open: [Cell]) -> Int? {
  var reached: List<Cell> = [from]
  for steps in 0..=open.size {
    if reached.has(to) { return steps }
    reached = open.filter(cell => reached.any(other => other.distance(cell) <= 1))
  }

  none
}

test "a tap takes the shortest known way with no found trap on it, or else the shortest" (
  seed: Int,
) {
  mix = List.filled(5, Tile.floor) + [:rock, :trap(:dry), :trap(:wet)]
  var dungeon = scattered(seed, 5, mix), dice = random.new(~seed)
  start = at("B2")
  dungeon.paint(start, if dice.chance(0.5) { :entrance } else { :trap(:dry) })
  ground = sheet.cells(0).filter(cell => dungeon.at(cell) != :rock)
  before = Party {
    lamp: :candle,
    marker: start,
    found: Set.of(dungeon.find_traps().filter(_ => dice.chance(0.7))),
    remembered: Set.of(ground.filter(_ => dice.chance(0.8))),
  }

  known = before.seen(dungeon).keys()
  for target in dice.sample(ground, min(ground.size, 6)) {
    var party = copy before
    walk_known_way(edit party, dungeon, target)
    safe = known.filter(cell => cell == target or not before.found.has(cell))
    allowed = if fewest_steps(start, target, safe) is none { known } else { safe }
    if fewest_steps(start, target, allowed) is some(steps) {
      expect party.place(dungeon) == target and party.trodden.size == steps
      expect party.trodden.all(cell => allowed.has(cell))
    } else {
      expect party == before
    }
  }
}
