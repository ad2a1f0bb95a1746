// Moves of more than one step, and what there is to tell about them.
import ./dungeon { Dungeon }
import ./party { Party }
import ./sheet { Cell }

// Follows a drag. The party slides along walls, but never turns away from the target, so a slip of
// the hand can't send it round the dungeon.
pub fn walk_toward(edit party: Party, dungeon: Dungeon, target: Cell) {
  claim party.has_only_walked(old party, dungeon)

  while party.place(dungeon) is some(place) {
    invariant party.has_only_walked(old party, dungeon)

    next = place.steps_toward(target)
      .filter(step => party.can_enter(dungeon, step))
      .min_by(step => max((target.x - step.x).abs(), (target.y - step.y).abs()))
    _ = party.step(dungeon, next else return)
  }
}

// Follows a tap. The party takes the shortest way through what it has seen, if there is one. It
// goes round the traps that it has found, if it can avoid them all.
pub fn walk_known_way(edit party: Party, dungeon: Dungeon, target: Cell) {
  claim party.has_only_walked(old party, dungeon)

  seen = party.seen(dungeon)
  if not (seen.has(target) and party.can_enter(dungeon, target)) { return }

  // A flood lists cells nearest first, so a cell's earliest neighbor is on a shortest way back.
  known = sheet.flood([target], cell => seen.has(cell) and is_open(party, dungeon, cell))
  safe = sheet.flood([target], cell => known.has(cell) and not is_found_trap(party, dungeon, cell))
  start = party.place(dungeon) else return
  ways = if start.neighbors().any(cell => safe.has(cell)) { safe } else { known }
  while party.place(dungeon) is some(place) and place != target {
    invariant party.has_only_walked(old party, dungeon)

    nearest = place.neighbors().filter_map(cell => ways.position(cell)).min() else return
    if not party.step(dungeon, ways.key_at(nearest)) { return }
  }
}

fn is_open(party: Party, dungeon: Dungeon, cell: Cell) -> Bool {
  party.can_enter(dungeon, cell) and (not dungeon.at(cell).is_door() or party.trodden.has(cell))
}

fn is_found_trap(party: Party, dungeon: Dungeon, cell: Cell) -> Bool {
  dungeon.at(cell) is :trap(_) and party.found.has(cell)
}

// What the party has picked up, unlocked and found between two moments.
pub fn news(dungeon: Dungeon, before: Party, after: Party) -> List<Text> {
  var lines = List<Text>()
  for cell in after.trodden.difference(before.trodden) {
    tile = dungeon.at(cell)
    if tile is :key(_, _) { lines.push("Picked up the {tile.noun()}.") }
    if tile is :locked_door(_) { lines.push("Unlocked the {tile.noun()}.") }
  }

  for cell in after.found.difference(before.found) {
    lines.push(
      if after.trodden.has(cell) { "Sprang a trap!" } else { "Found a {dungeon.at(cell).noun()}!" }
    )
  }

  lines
}

// Why the party has stopped short of the target. Like any wall, a secret door gets no comment.
pub fn obstacle(party: Party, dungeon: Dungeon, target: Cell) -> Text? {
  for cell in (try party.place(dungeon)).steps_toward(target) {
    if party.can_enter(dungeon, cell) { continue }
    if dungeon.at(cell) is :locked_door(lock) { return "The door needs the {lock.name} key." }
    if dungeon.at(cell) == :deep_water { return "The water is too deep." }
  }

  none
}
