// The party: where it stands, what it has found, and what it remembers.
import json { Json }
import ./dungeon { Dungeon }
import ./outlook { Outlook, seems_solid, seems_walled_in, view_stays_inside }
import ./secrets
import ./sheet { Cell, share_a_side }
import ./sight
import ./stairs { are_joined, has_both_ends }
import ./tiles { Lock }

part lemmas/party

pub const feet_per_cell = 5

pub table Lamp | label: Str | range: Int {
  candle       | "Candle"   | 2
  torch        | "Torch"    | 4
  lantern      | "Lantern"  | 6
  spell        | "Spell"    | 12
}

pub data Party {
  lamp: Lamp = :lantern,
  // This is none until the party has moved.
  marker: Cell? = none,
  // A door in one of these cells has been opened, and a key there has been picked up.
  trodden: Set<Cell> = Set(),
  // The cells whose secrets have been found.
  found: Set<Cell> = Set(),
  remembered: Set<Cell> = Set(),
}

pub Party is Json

// The party waits at the topmost entrance if it hasn't moved, or if its cell has been painted over.
// That's the first in reading order, on the highest level that has one.
pub fn Party.place(self, dungeon: Dungeon) -> Cell? {
  spec is_placed = @marker is some(cell)
    and not seems_solid(dungeon, @found, cell)
    and dungeon.at(cell) != :deep_water
  claim result == if is_placed { @marker } else { dungeon.find(:entrance).first() }

  if @marker is some(cell) and @can_stand(dungeon, cell) { return cell }
  dungeon.find(:entrance).first()
}

// A party with no way in is nowhere, which counts as the top level.
pub fn Party.level(self, dungeon: Dungeon) -> Int { @place(dungeon)?.level else 0 }

fn Party.can_stand(self, dungeon: Dungeon, cell: Cell) -> Bool {
  dungeon.at(cell).is_walkable() and (dungeon.at(cell) != :secret_door or @found.has(cell))
}

pub fn Party.has_key(self, dungeon: Dungeon, lock: Lock) -> Bool {
  @trodden.any(cell => dungeon.at(cell).is_key_to(lock))
}

pub fn Party.can_enter(self, dungeon: Dungeon, cell: Cell) -> Bool {
  claim result == match dungeon.at(cell) {
    :rock | :deep_water => false
    :secret_door => @found.has(cell)
    :locked_door(lock) => @trodden.has(cell)
      or any other in @trodden { dungeon.at(other).is_key_to(lock) }
    else => true
  }

  if dungeon.at(cell) is :locked_door(lock) { return @trodden.has(cell) or @has_key(dungeon, lock) }
  @can_stand(dungeon, cell)
}

pub spec fn Party.outlook_from(self, dungeon: Dungeon, place: Cell) -> Outlook {
  Outlook { dungeon, found: @found, opened: @trodden, lamp: place, range: @lamp.range }
}

pub spec fn Party.sees(self, dungeon: Dungeon, cell: Cell) -> Bool {
  @place(dungeon) is some(place) and @outlook_from(dungeon, place).shows(cell)
}

pub spec fn Party.has_seen(self, dungeon: Dungeon, cell: Cell) -> Bool {
  @remembered.has(cell) or @sees(dungeon, cell)
}

// What the lamp shows now: the ground that it lights, and the shut doors that face it across that
// ground.
pub fn Party.in_view(self, dungeon: Dungeon) -> Set<Cell> {
  claim every cell: Cell { result.has(cell) == @sees(dungeon, cell) }
  claim every cell in result { cell.level == @level(dungeon) }

  place = @place(dungeon) else return Set()
  scene = secrets.disguise(dungeon, @found)
    .repainted((cell, tile) => if tile.is_door() and @trodden.has(cell) { :floor } else { tile })
  ground = sight.lit(scene, place, @lamp.range)
  doors = sheet.just_beyond(ground, place)
    .filter(cell => scene.at(cell).is_door() and sight.is_in_range(place, cell, @lamp.range))

  spec expected = @outlook_from(dungeon, place)
  prove every cell: Cell { scene.at(cell).is_ground() == not expected.stops_light(cell) }

  prove every cell: Cell { scene.at(cell).is_door() == expected.is_shut_door(cell) }
  prove every cell: Cell {
    every ray: List<Cell> {
      sight.is_ray(scene, place, cell, ray) == expected.is_ray(cell, ray)
    }
  }

  prove every cell: Cell { ground.has(cell) == expected.is_lit(cell) }
  prove every cell: Cell {
    if doors.has(cell) {
      expected.is_shut_door(cell)
        and expected.faces_light(cell)
        and sight.is_within(place, cell, @lamp.range)
    }
  }

  prove every cell: Cell {
    if expected.is_shut_door(cell)
        and expected.faces_light(cell)
        and sight.is_within(place, cell, @lamp.range) {
      doors.has(cell)
    }
  }

  Set.of(ground + doors)
}

pub fn Party.seen(self, dungeon: Dungeon) -> Set<Cell> {
  claim every cell: Cell { result.has(cell) == @has_seen(dungeon, cell) }

  @remembered.union(@in_view(dungeon))
}

// All that a move does. It opens or picks up only what's in the cell, and finds only a trap there.
pub spec fn Party.has_arrived(self, before: Party, dungeon: Dungeon, to: Cell) -> Bool {
  @marker == to
    and @lamp == before.lamp
    and (every cell: Cell {
      @trodden.has(cell) == (before.trodden.has(cell) or cell == to)
    })
    and (every cell: Cell {
      @found.has(cell) == (before.found.has(cell) or (cell == to and dungeon.at(to) is :trap(_)))
    })
    and @remembers_both_views(before, dungeon)
}

// It remembers what it had seen before and what it sees now, and nothing else.
pub spec fn Party.remembers_both_views(self, before: Party, dungeon: Dungeon) -> Bool {
  every cell: Cell {
    @remembered.has(cell) == (before.has_seen(dungeon, cell) or @sees(dungeon, cell))
  }
}

// However far it has walked, it's on the same level. It has forgotten nothing, found no secret but
// a trap that it trod on, and neither entered nor seen a secret room.
pub spec fn Party.has_only_walked(self, before: Party, dungeon: Dungeon) -> Bool {
  @level(dungeon) == before.level(dungeon)
    and (every cell in before.remembered { @remembered.has(cell) })
    and (every cell in before.trodden { @trodden.has(cell) })
    and (every cell in before.found { @found.has(cell) })
    and (every cell in @found {
      before.found.has(cell) or (dungeon.at(cell) is :trap(_) and @trodden.has(cell))
    })
    and every area: Set<Cell> {
      if before.is_confined(dungeon, area) { @is_confined(dungeon, area) }
    }
}

// Whether the party and all that it remembers are in an area with no way out that it has found.
pub spec fn Party.is_confined(self, dungeon: Dungeon, area: Set<Cell>) -> Bool {
  seems_walled_in(dungeon, @found, area)
    and (if @place(dungeon) is some(place) { area.has(place) } else { true })
    and every cell in @remembered { area.has(cell) }
}

pub proof fn has_seen_nothing_outside(party: Party, dungeon: Dungeon, area: Set<Cell>) {
  require party.is_confined(dungeon, area)
  claim every cell: Cell {
    if party.has_seen(dungeon, cell) { area.has(cell) }
  }

  if party.place(dungeon) is some(place) {
    sees_nothing_outside(party.outlook_from(dungeon, place), area)
  }
}

// Takes one step, and returns false if the party can't.
pub fn Party.step(edit self, dungeon: Dungeon, to: Cell) -> Bool {
  spec is_near = (old self).place(dungeon) is some(from) and share_a_side(from, to)
  claim result == (is_near and (old self).can_enter(dungeon, to))
  claim if result { @marker == to } else { identical(self, old self) }
  claim every cell in old @remembered { @remembered.has(cell) }
  claim if result { @has_arrived(old self, dungeon, to) }
  claim @has_only_walked(old self, dungeon)

  place = @place(dungeon) else return false
  if not (place.neighbors().has(to) and @can_enter(dungeon, to)) { return false }
  @move_to(dungeon, to)
  prove every area: Set<Cell> {
    if (old self).is_confined(dungeon, area) { @is_confined(dungeon, area) }
  } by {
    step_stays_confined(old self, self, dungeon, place, to, area)
  }

  true
}

// Goes to the other end of the stairs that it's on, and returns false if there's none.
pub fn Party.take_stairs(edit self, dungeon: Dungeon) -> Bool {
  spec start = (old self).place(dungeon)
  claim result == (start is some(from) and any to: Cell { are_joined(dungeon, from, to) })
  claim if not result { identical(self, old self) }
  claim every to: Cell {
    if start is some(from) and are_joined(dungeon, from, to) { @has_arrived(old self, dungeon, to) }
  }

  // Stairs take it to no secret room or level, unless they're joined to one.
  claim every area: Set<Cell> {
    if (old self).is_confined(dungeon, area) and has_both_ends(dungeon, area) {
      @is_confined(dungeon, area)
    }
  }

  place = @place(dungeon) else return false
  end = stairs.other_end(dungeon, place) else return false
  @move_to(dungeon, end)
  prove every area: Set<Cell> {
    if (old self).is_confined(dungeon, area) and has_both_ends(dungeon, area) {
      @is_confined(dungeon, area)
    }
  } by {
    step_stays_confined(old self, self, dungeon, place, end, area)
  }

  true
}

pub fn Party.is_on_stairs(self, dungeon: Dungeon) -> Bool {
  @place(dungeon) is some(place) and dungeon.at(place).is_stairs()
}

// Goes round outside to an entrance, even if it knows a way there through the dungeon. It returns
// false if it's there already.
pub fn Party.come_in(edit self, dungeon: Dungeon, entrance: Cell) -> Bool {
  require dungeon.at(entrance) == :entrance
  claim result == ((old self).place(dungeon) != entrance)
  claim @place(dungeon) == entrance and @lamp == old @lamp
  claim if not result { identical(self, old self) }

  // If the party hasn't moved yet, it was never at the topmost entrance.
  claim if result {
    @has_arrived(Party { ..old self, marker: old @marker else entrance }, dungeon, entrance)
  }

  // It keeps its keys, and opens, picks up, springs and sees nothing on the way.
  claim every cell: Cell {
    (@trodden.has(cell) == (old @trodden).has(cell) or cell == entrance)
      and @found.has(cell) == (old @found).has(cell)
  }

  claim every cell in @remembered { (old self).has_seen(dungeon, cell) or @sees(dungeon, cell) }

  if @place(dungeon) == entrance { return false }
  if @marker is none { @marker = entrance }
  @move_to(dungeon, entrance)

  // An entrance is no door, so treading on it doesn't change the view from there.
  spec before = (old self).outlook_from(dungeon, entrance)
  spec after = @outlook_from(dungeon, entrance)
  prove every cell: Cell { before.stops_light(cell) == after.stops_light(cell) }
  prove every cell: Cell { before.is_lit(cell) == after.is_lit(cell) }
  true
}

// The view is remembered on arrival, so that painting can't take it away, and again on leaving, in
// case painting has changed it. Painting itself leaves no memories of work that was half done.
fn Party.move_to(edit self, dungeon: Dungeon, cell: Cell) {
  claim @has_arrived(old self, dungeon, cell)

  @remembered = @seen(dungeon)
  @marker = cell
  @trodden.add(cell)
  if dungeon.at(cell) is :trap(_) { @found.add(cell) }
  @remembered = @seen(dungeon)
}

// Until the party has moved, lamps can be tried out without revealing anything for good.
pub fn Party.change_lamp(edit self, dungeon: Dungeon, lamp: Lamp) {
  claim identical(self, Party { ..old self, lamp, remembered: @remembered })
  claim if @marker is none {
    identical(@remembered, old @remembered)
  } else {
    @remembers_both_views(old self, dungeon)
  }

  if @marker is not none { @remembered = @seen(dungeon) }
  @lamp = lamp
  if @marker is not none { @remembered = @seen(dungeon) }
}

// A secret door beside a square that the party has seen goes on its map at once.
pub fn Party.discover(edit self, dungeon: Dungeon, cell: Cell) {
  spec is_in_known_wall = dungeon.at(cell) == :secret_door and any other: Cell {
    share_a_side(cell, other)
      and (old self).has_seen(dungeon, other)
      and not seems_solid(dungeon, old @found, other)
  }

  claim identical(self, Party { ..old self, found: @found, remembered: @remembered })
  claim every other: Cell {
    @found.has(other) == ((old @found).has(other) or other == cell)
  }

  claim every other: Cell {
    @remembered.has(other) == ((old @remembered).has(other) or (other == cell and is_in_known_wall))
  }

  (seen, scene) = (@seen(dungeon), secrets.disguise(dungeon, @found))
  is_on_map = cell.neighbors().any(other => seen.has(other) and scene.at(other) != :rock)
  if dungeon.at(cell) == :secret_door and is_on_map { @remembered.add(cell) }
  @found.add(cell)
}

// Finds the secrets in the eight cells around the party, but none through a wall's corner.
pub fn Party.search(edit self, dungeon: Dungeon) {
  claim identical(self, Party { ..old self, found: @found, remembered: @remembered })
  claim every cell: Cell {
    @found.has(cell) == ((old @found).has(cell) or (old self).can_find(dungeon, cell))
  }

  claim every cell in @found {
    (old @found).has(cell) or cell.level == (old self).level(dungeon)
  }

  // It forgets nothing, and puts nothing on the map but the doors that it finds.
  claim every cell in old @remembered { @remembered.has(cell) }
  claim every cell in @remembered {
    (old @remembered).has(cell)
      or (dungeon.at(cell) == :secret_door and (old self).can_find(dungeon, cell))
  }

  place = @place(dungeon) else return
  nearby = cells_in_reach(dungeon, place).filter(cell => secrets.is_secret(dungeon.at(cell)))
  for index, secret in nearby {
    invariant every cell: Cell {
      @found.has(cell) == ((old @found).has(cell) or nearby[..index].has(cell))
    }

    @discover(dungeon, secret)
  }
}

pub spec fn Party.can_find(self, dungeon: Dungeon, cell: Cell) -> Bool {
  @place(dungeon) is some(place)
    and dungeon.at(cell) is :secret_door | :trap(_)
    and is_in_reach(dungeon, place, cell)
}

// A cell at a corner is in reach if there's ground on either side of that corner.
pub spec fn is_in_reach(dungeon: Dungeon, place: Cell, cell: Cell) -> Bool {
  is_at_corner =
    cell.level == place.level and (cell.x - place.x).abs() == 1 and (cell.y - place.y).abs() == 1
  has_way_round = dungeon.at(Cell { ..place, x: cell.x }).is_ground()
    or dungeon.at(Cell { ..place, y: cell.y }).is_ground()
  share_a_side(place, cell) or (is_at_corner and has_way_round)
}

fn cells_in_reach(dungeon: Dungeon, place: Cell) -> List<Cell> {
  claim every cell: Cell { result.has(cell) == is_in_reach(dungeon, place, cell) }

  place.ring().filter(cell => {
    (beside, beyond) = (Cell { ..place, x: cell.x }, Cell { ..place, y: cell.y })
    place.distance(cell) == 1 or dungeon.at(beside).is_ground() or dungeon.at(beyond).is_ground()
  })
}

// Hides a secret and shuts a door, in a cell that has been repainted or whose secret is taken back.
// Open ground stays remembered, or a gap in the players' map would show where a trap was put.
pub fn Party.reset_cell(edit self, dungeon: Dungeon, cell: Cell) {
  // A party that's in the cell stays if it could have walked in, or else goes to the entrance.
  spec stays = old @marker == cell and match dungeon.at(cell) {
    :rock | :deep_water | :secret_door => false
    :locked_door(lock) => any other in old @trodden { dungeon.at(other).is_key_to(lock) }
    else => true
  }

  spec is_wall = dungeon.at(cell) is :rock | :secret_door
  claim @lamp == old @lamp
    and @marker == if old @marker == cell and not stays { none } else { old @marker }
  claim every other: Cell {
    @found.has(other) == ((old @found).has(other) and other != cell)
  }

  claim every other: Cell {
    @trodden.has(other) == if other == cell { stays } else { (old @trodden).has(other) }
  }

  claim every other: Cell {
    @remembered.has(other) == ((old @remembered).has(other) and not (other == cell and is_wall))
  }

  @found.swap_remove(cell)
  @trodden.swap_remove(cell)
  if secrets.cover_for(dungeon.at(cell)) == :rock { @remembered.swap_remove(cell) }
  if @marker != cell { return }
  if @can_enter(dungeon, cell) { @trodden.add(cell) } else { @marker = none }
}

// Forgets a level that has been removed, and so loses its keys. If it was there, it's sent back.
pub fn Party.forget_level(edit self, level: Int) {
  claim @has_forgotten(old self, level)

  if @marker?.level == level { @marker = none }
  @trodden.retain(cell => cell.level != level)
  @found.retain(cell => cell.level != level)
  @remembered.retain(cell => cell.level != level)
}

// It has nothing left of the level, and all that it had of the others.
pub spec fn Party.has_forgotten(self, before: Party, level: Int) -> Bool {
  @lamp == before.lamp
    and @marker == (if before.marker?.level == level { none } else { before.marker })
    and every cell: Cell {
      @trodden.has(cell) == (before.trodden.has(cell) and cell.level != level)
        and @found.has(cell) == (before.found.has(cell) and cell.level != level)
        and @remembered.has(cell) == (before.remembered.has(cell) and cell.level != level)
    }
}
