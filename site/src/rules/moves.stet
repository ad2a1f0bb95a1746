// What a drag, a tap and a search do. Each returns what to say if it came to nothing or fell short.
import ./dungeon { Dungeon }
import ./party { Party }
import ./secrets
import ./sheet { Cell }
import ./travel

pub fn drag(edit party: Party, dungeon: Dungeon, target: Cell) -> Text? {
  travel.walk_toward(edit party, dungeon, target)
  travel.obstacle(party, dungeon, target)
}

pub fn tap(edit party: Party, dungeon: Dungeon, target: Cell) -> Text? {
  start = party.place(dungeon)
  travel.walk_known_way(edit party, dungeon, target)
  if start != target and party.place(dungeon) == start { return "The party knows no way there." }
  none
}

// On the game master's map, a tap can also reveal a secret, or bring the party in by other stairs.
pub fn masters_tap(edit party: Party, dungeon: Dungeon, target: Cell) -> Text? {
  if secrets.is_secret(dungeon.at(target)) and not party.found.has(target) {
    party.discover(dungeon, target)
    return none
  }

  remark = tap(edit party, dungeon, target)
  if dungeon.at(target) != :stairs or party.place(dungeon) == target { return remark }
  party.take_stairs(dungeon, target)
  none
}

pub fn search(edit party: Party, dungeon: Dungeon) -> Text? {
  found_before = party.found.size
  party.search(dungeon)
  if party.found.size == found_before { "The search turns up nothing." } else { none }
}
