import random
import ./helpers { a_bit_of_everything, at, drawn, scattered }

// The party after it has tried a step in each of these directions. The parts' tests use it.
fn wander(dungeon: Dungeon, turns: [u8]) -> Party {
  var party = Party {}
  for turn in turns {
    place = party.place(dungeon) else break
    _ = party.step(dungeon, place.neighbors()[turn % 4])
  }

  party
}

test "walls go round the open cells, and not between them" {
  expect full_map(drawn("#.+"), Party {}, 0).walls
    == "M40 0h40M40 40h40M40 0v40" + "M80 0h40M120 0v40M80 40h40"
}

test "each kind of water is drawn where it was painted" {
  map = full_map(drawn("~/="), Party {}, 0)
  expect (map.water, map.deep_water) == ("M0 0h40v40h-40z", "M0 40h40v40h-40z")
}

test "a door lies across its passage, even as half of a pair" {
  expect full_map(drawn(".+."), Party {}, 0).marks.map(mark => mark.is_turned) == [true]
  expect full_map(drawn("../++/.."), Party {}, 0).marks.map(mark => mark.is_turned)
    == [false, false]
}

test "a thing in water is drawn over the same water, with its ripple" {
  expect Drawing { ..full_map(drawn("*%1"), Party {}, 0), marks: [] }
    == full_map(drawn("~~~"), Party {}, 0)
}

test "the legend has a thing once, in water or out of it, and has its water" {
  expect full_map(drawn("^*$%g1"), Party {}, 0).legend().map(tile => tile.noun())
    == ["trap", "treasure", "water", "gold key"]
}

test "a level is drawn as it would be by itself" (seed: Int) {
  dungeon = scattered(seed, 5, a_bit_of_everything, levels: 3)
  for level, plan in "{dungeon}".split_text("\n---\n").list() {
    map = full_map(dungeon, Party {}, level)
    marks = map.marks.map(mark => Mark { ..mark, cell: mark.cell.on_level(0) })
    expect Drawing { ..map, marks } == full_map(drawn(plan), Party {}, 0)
  }
}

// A slow model, which trims the sheet a row or a column at a time while it has two bare ones.
fn trimmed_to(maps: [Drawing]) -> Frame {
  inked = sheet.cells(0)
    .filter(cell => maps.any(map => map.ground.contains("M{cell.x * 40} {cell.y * 40}h")))
  var left = 0, right = 35, top = 0, bottom = 25
  if inked.is_empty() { return Frame { left, right, top, bottom } }
  while inked.all(cell => cell.x > left + 1) { left += 1 }
  while inked.all(cell => cell.x < right - 1) { right -= 1 }
  while inked.all(cell => cell.y > top + 1) { top += 1 }
  while inked.all(cell => cell.y < bottom - 1) { bottom -= 1 }
  Frame { left, right, top, bottom }
}

test "each printout's frame fits the ground that's inked on its pages" (seed: Int) {
  set_time_limit(120s)
  var dice = random.new(~seed)
  patches = scattered(seed, 1 + dice.below(4), a_bit_of_everything + [:entrance, :rock], levels: 2)
  shifts = List.filled_by(2, _ => (dice.below(38) - 2, dice.below(28) - 2))
  dungeon = patches.repainted(
    (cell, _) => patches.at(cell.moved(-shifts[cell.level].0, -shifts[cell.level].1))
  )
  party = Party { found: Set.of(dungeon.find(:secret_door).filter(_ => dice.chance(0.5))) }
  expect full_frame(dungeon) == trimmed_to([0, 1].map(level => full_map(dungeon, party, level)))
  expect plan_frame(dungeon, party)
    == trimmed_to([0, 1].map(level => floor_plan(dungeon, party, level)))
}
