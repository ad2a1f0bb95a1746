// Proofs that the players' map and the floor plan give no secret away.
part of drawing

// Take any dungeon, and a plain one that has rock where its undiscovered secret doors are, and
// bare floor or water where its undiscovered traps are. The players' maps of the two are the same
// in every stroke.
pub proof fn secrets_leave_no_trace(dungeon: Dungeon, plain: Dungeon, party: Party, level: Int) {
  require plain.level_count() == dungeon.level_count()
  require every cell: Cell {
    plain.at(cell) == dungeon.at(cell)
      or (not party.found.has(cell)
        and dungeon.at(cell) == :secret_door
        and plain.at(cell) == :rock)
      or (not party.found.has(cell)
        and dungeon.at(cell) == :trap(:dry)
        and plain.at(cell) == :floor)
      or (not party.found.has(cell)
        and dungeon.at(cell) == :trap(:wet)
        and plain.at(cell) == :water)
  }

  claim players_map(dungeon, party, level) == players_map(plain, party, level)
  claim players_scene(dungeon, party) == players_scene(plain, party)
  claim floor_plan(dungeon, party, level) == floor_plan(plain, party, level)
  claim plan_frame(dungeon, party) == plan_frame(plain, party)

  prove identical(disguise(dungeon, party.found), disguise(plain, party.found))
}

// Take any area that the party can't have left or seen out of, since it has found no way out. The
// players' map has nothing outside it, and so no secret room.
pub proof fn secret_rooms_stay_off_the_map(
  dungeon: Dungeon,
  party: Party,
  area: Set<Cell>,
  level: Int,
) {
  require party.is_confined(dungeon, area)
  claim every square in seen_squares(dungeon, party, level) { area.has(square.cell) }

  has_seen_nothing_outside(party, dungeon, area)
}

// Take any area that has all the entrances, and from which neither ground nor stairs lead out but
// by an undiscovered secret door. The floor plan's frame leaves no room for anything beyond it.
pub proof fn secret_rooms_never_widen_the_frame(
  dungeon: Dungeon,
  party: Party,
  area: Set<Cell>,
  enough: Frame,
) {
  require seems_walled_in(dungeon, party.found, area)
    and has_both_ends(dungeon, area)
    and has_all_entrances(dungeon, area)
  require any cell: Cell { dungeon.at(cell) == :entrance }
  require every cell in area { enough.surrounds(cell) }
  claim plan_frame(dungeon, party).is_within(enough)
}

// Whether the level lies outside an area that has all the entrances, the party and all that it
// remembers, and from which neither ground nor stairs lead out but by an undiscovered secret door.
pub spec fn is_secret_level(dungeon: Dungeon, party: Party, area: Set<Cell>, level: Int) -> Bool {
  party.is_confined(dungeon, area)
    and has_both_ends(dungeon, area)
    and has_all_entrances(dungeon, area)
    and every cell in area { cell.level != level }
}

// Both of the players' maps of such a level are blank, and the party isn't on it.
pub proof fn secret_levels_stay_off_the_maps(
  dungeon: Dungeon,
  party: Party,
  area: Set<Cell>,
  level: Int,
) {
  require is_secret_level(dungeon, party, area, level)
  claim players_map(dungeon, party, level).ground.is_empty()
  claim floor_plan(dungeon, party, level).ground.is_empty()
  claim party.place(dungeon)?.level != level

  secret_rooms_stay_off_the_map(dungeon, party, area, level)
  prove seen_squares(dungeon, party, level).is_empty()
  prove on_level(plan_squares(dungeon, party.found), level).is_empty()
}
