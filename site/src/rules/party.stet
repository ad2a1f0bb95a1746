// The party: where it stands, what it has found, and what it remembers.
import json { Json }
import ./dungeon { Dungeon }
import ./outlook { Outlook, seems_solid }
import ./secrets
import ./sheet { Cell, share_a_side }
import ./sight
import ./tiles { Lock }

pub const feet_per_cell = 5

pub table Lamp | label: Str | range: Int {
  candle       | "Candle"   | 2
  torch        | "Torch"    | 4
  lantern      | "Lantern"  | 6
  spell        | "Spell"    | 12
}

pub data Party {
  lamp: Lamp = :lantern,
  // This is none until the party has moved.
  marker: Cell? = none,
  // A door in one of these cells has been opened, and a key there has been picked up.
  trodden: Set<Cell> = Set(),
  // The cells whose secrets have been found.
  found: Set<Cell> = Set(),
  remembered: Set<Cell> = Set(),
}

pub Party is Json

// The party waits on the first stairs if it hasn't moved, or if its cell has been painted over.
pub fn Party.place(self, dungeon: Dungeon) -> Cell? {
  spec is_placed = @marker is some(cell)
    and not seems_solid(dungeon, @found, cell)
    and dungeon.at(cell) != :deep_water
  claim result == if is_placed { @marker } else { dungeon.find(:stairs).first() }

  if @marker is some(cell) and @can_stand(dungeon, cell) { return cell }
  dungeon.find(:stairs).first()
}

fn Party.can_stand(self, dungeon: Dungeon, cell: Cell) -> Bool {
  dungeon.at(cell).is_walkable() and (dungeon.at(cell) != :secret_door or @found.has(cell))
}

pub fn Party.has_key(self, dungeon: Dungeon, lock: Lock) -> Bool {
  @trodden.any(cell => dungeon.at(cell) == :key(lock))
}

pub fn Party.can_enter(self, dungeon: Dungeon, cell: Cell) -> Bool {
  claim result == match dungeon.at(cell) {
    :rock | :deep_water => false
    :secret_door => @found.has(cell)
    :locked_door(lock) => @trodden.has(cell)
      or any other in @trodden { dungeon.at(other) == :key(lock) }
    else => true
  }

  if dungeon.at(cell) is :locked_door(lock) { return @trodden.has(cell) or @has_key(dungeon, lock) }
  @can_stand(dungeon, cell)
}

pub spec fn Party.outlook_from(self, dungeon: Dungeon, place: Cell) -> Outlook {
  Outlook { dungeon, found: @found, opened: @trodden, lamp: place, range: @lamp.range }
}

pub spec fn Party.sees(self, dungeon: Dungeon, cell: Cell) -> Bool {
  @place(dungeon) is some(place) and @outlook_from(dungeon, place).shows(cell)
}

pub spec fn Party.has_seen(self, dungeon: Dungeon, cell: Cell) -> Bool {
  @remembered.has(cell) or @sees(dungeon, cell)
}

// What the lamp shows now: the ground that it lights, and the shut doors that face it across that
// ground.
pub fn Party.in_view(self, dungeon: Dungeon) -> Set<Cell> {
  claim every cell: Cell { result.has(cell) == @sees(dungeon, cell) }

  place = @place(dungeon) else return Set()
  scene = secrets.disguise(dungeon, @found)
    .repainted((cell, tile) => if tile.is_door() and @trodden.has(cell) { :floor } else { tile })
  ground = sight.lit(scene, place, @lamp.range)
  doors = sheet.just_beyond(ground, place)
    .filter(cell => scene.at(cell).is_door() and sight.is_in_range(place, cell, @lamp.range))

  spec expected = @outlook_from(dungeon, place)
  prove every cell: Cell {
    sight.is_clear(scene.at(cell)) == not expected.stops_light(cell)
  }

  prove every cell: Cell { scene.at(cell).is_door() == expected.is_shut_door(cell) }
  prove every cell: Cell {
    every ray: List<Cell> {
      sight.is_ray(scene, place, cell, ray) == expected.is_ray(cell, ray)
    }
  }

  prove every cell: Cell { ground.has(cell) == expected.is_lit(cell) }
  prove every cell: Cell {
    if doors.has(cell) {
      expected.is_shut_door(cell)
        and expected.faces_light(cell)
        and sight.is_within(place, cell, @lamp.range)
    }
  }

  prove every cell: Cell {
    if expected.is_shut_door(cell)
        and expected.faces_light(cell)
        and sight.is_within(place, cell, @lamp.range) {
      doors.has(cell)
    }
  }

  Set.of(ground + doors)
}

pub fn Party.seen(self, dungeon: Dungeon) -> Set<Cell> {
  claim every cell: Cell { result.has(cell) == @has_seen(dungeon, cell) }

  @remembered.union(@in_view(dungeon))
}

// Takes one step, and returns false if the party can't.
pub fn Party.step(edit self, dungeon: Dungeon, to: Cell) -> Bool {
  spec is_near = (old self).place(dungeon) is some(from) and share_a_side(from, to)
  claim result == (is_near and (old self).can_enter(dungeon, to))
  claim if result { @marker == to } else { identical(self, old self) }
  claim every cell in old @remembered { @remembered.has(cell) }

  place = @place(dungeon) else return false
  if not (place.neighbors().has(to) and @can_enter(dungeon, to)) { return false }
  @move_to(dungeon, to)
  true
}

// Comes in by these stairs. If the party hasn't moved yet, it was never on the first ones.
pub fn Party.take_stairs(edit self, dungeon: Dungeon, stairs: Cell) {
  require dungeon.at(stairs) == :stairs

  if @marker is none { @marker = stairs }
  @move_to(dungeon, stairs)
}

// The view is remembered on arrival, so that painting can't take it away, and again on leaving, in
// case painting has changed it. Painting itself leaves no memories of work that was half done.
fn Party.move_to(edit self, dungeon: Dungeon, cell: Cell) {
  @remembered = @seen(dungeon)
  @marker = cell
  @trodden.add(cell)
  if dungeon.at(cell) == :trap { @found.add(cell) }
  @remembered = @seen(dungeon)
}

// Until the party has moved, lamps can be tried out without revealing anything for good.
pub fn Party.change_lamp(edit self, dungeon: Dungeon, lamp: Lamp) {
  if @marker is not none { @remembered = @seen(dungeon) }
  @lamp = lamp
  if @marker is not none { @remembered = @seen(dungeon) }
}

// A secret door in a wall that the party has seen goes on its map at once, in place of that wall.
pub fn Party.discover(edit self, dungeon: Dungeon, cell: Cell) {
  (seen, scene) = (@seen(dungeon), secrets.disguise(dungeon, @found))
  is_on_map = cell.neighbors().any(other => seen.has(other) and scene.at(other) != :rock)
  if dungeon.at(cell) == :secret_door and is_on_map { @remembered.add(cell) }
  @found.add(cell)
}

// Finds the secrets in the eight cells around the party, but none through a wall's corner.
pub fn Party.search(edit self, dungeon: Dungeon) {
  place = @place(dungeon) else return
  footholds = place.neighbors().filter(cell => sight.is_clear(dungeon.at(cell))) + [place]
  for cell in footholds.flat_map(foothold => foothold.neighbors()) {
    if place.ring().has(cell) and secrets.is_secret(dungeon.at(cell)) { @discover(dungeon, cell) }
  }
}

// Hides a secret and shuts a door, in a cell that has been repainted or whose secret is taken back.
// Open ground stays remembered, or a gap in the players' map would show where a trap was put.
pub fn Party.reset_cell(edit self, dungeon: Dungeon, cell: Cell) {
  @found.swap_remove(cell)
  @trodden.swap_remove(cell)
  if secrets.cover_for(dungeon.at(cell)) == :rock { @remembered.swap_remove(cell) }
  if @marker != cell { return }
  if @can_enter(dungeon, cell) { @trodden.add(cell) } else { @marker = none }
}
