// What a drag, a tap, a search and the stairs do. Each returns what to say if it came to nothing or
// fell short. Ways in never has anything to say, so the page calls `Party.come_in` for that.
import ./dungeon { Dungeon, same_tiles_are_found }
import ./outlook { seems_solid }
import ./party { Party }
import ./secrets
import ./sheet { Cell }
import ./travel

part lemmas/moves

pub fn drag(edit party: Party, dungeon: Dungeon, target: Cell) -> Text? {
  claim party.has_only_walked(old party, dungeon)

  known = secrets.walled_up(dungeon, party.found)
  travel.walk_toward(edit party, known, target)
  proof walk_holds_in_the_real_dungeon(old party, party, dungeon, known)
  travel.obstacle(party, known, target)
}

pub fn tap(edit party: Party, dungeon: Dungeon, target: Cell) -> Text? {
  claim party.has_only_walked(old party, dungeon)

  known = secrets.walled_up(dungeon, party.found)
  start = party.place(known)
  travel.walk_known_way(edit party, known, target)
  proof walk_holds_in_the_real_dungeon(old party, party, dungeon, known)
  if start != target and party.place(known) == start { return "The party knows no way there." }
  none
}

// The game master's tap can also reveal a secret, or bring the party in by another entrance. On
// a level that the party isn't on, that's all that it can do.
pub fn masters_tap(edit party: Party, dungeon: Dungeon, target: Cell) -> Text? {
  if secrets.is_secret(dungeon.at(target)) and not party.found.has(target) {
    party.discover(dungeon, target)
    return none
  }

  is_on_level = target.level == party.level(dungeon)
  remark = if is_on_level { tap(edit party, dungeon, target) } else { none }
  if dungeon.at(target) == :entrance and party.come_in(dungeon, target) { none } else { remark }
}

pub fn take_stairs(edit party: Party, dungeon: Dungeon) -> Text? {
  if not party.is_on_stairs(dungeon) or party.take_stairs(dungeon) { return none }
  "The stairs lead nowhere."
}

pub fn search(edit party: Party, dungeon: Dungeon) -> Text? {
  found_before = party.found.size
  party.search(dungeon)
  if party.found.size == found_before { "The search turns up nothing." } else { none }
}

// Take any dungeon, and a plain one that has rock where its undiscovered secret doors are. A drag
// or a tap does the same to the party in both, and gets the same remark. Nothing has to call this.
pub fn hidden_doors_act_like_rock(
  dungeon: Dungeon,
  plain: Dungeon,
  party: Party,
  target: Cell,
  is_tap: Bool,
) -> ProofOnly<Bool> {
  claim result

  var one = copy party, other = copy party
  remarks = if is_tap {
    (tap(edit one, dungeon, target), tap(edit other, plain, target))
  } else {
    (drag(edit one, dungeon, target), drag(edit other, plain, target))
  }

  prove if is_plain_twin(dungeon, plain, party.found) {
    identical(secrets.walled_up(dungeon, party.found), secrets.walled_up(plain, party.found))
  }

  proof_only(
    not is_plain_twin(dungeon, plain, party.found)
      or (identical(one, other) and remarks.0 == remarks.1)
  )
}

spec fn is_plain_twin(dungeon: Dungeon, plain: Dungeon, found: Set<Cell>) -> Bool {
  plain.level_count() == dungeon.level_count() and every cell: Cell {
    plain.at(cell) == dungeon.at(cell)
      or (seems_solid(dungeon, found, cell) and plain.at(cell) == :rock)
  }
}
