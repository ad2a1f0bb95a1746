// Why a party neither sees nor steps out of an area that seems walled in.
part of party

proof fn sees_nothing_outside(from_place: Outlook, area: Set<Cell>) {
  require seems_walled_in(from_place.dungeon, from_place.found, area) and area.has(from_place.lamp)
  claim every cell: Cell {
    if from_place.shows(cell) { area.has(cell) }
  }

  prove every cell: Cell {
    if from_place.shows(cell) { area.has(cell) }
  } by {
    view_stays_inside(from_place, area, cell)
  }
}

proof fn step_stays_confined(
  before: Party,
  after: Party,
  dungeon: Dungeon,
  from: Cell,
  to: Cell,
  area: Set<Cell>,
) {
  require before.is_confined(dungeon, area) and before.place(dungeon) == from
  require (share_a_side(from, to) or area.has(to))
    and before.can_enter(dungeon, to)
    and after.has_arrived(before, dungeon, to)
  claim after.is_confined(dungeon, area)

  has_seen_nothing_outside(before, dungeon, area)
  prove after.place(dungeon) == to and area.has(to)
  sees_nothing_outside(after.outlook_from(dungeon, to), area)
}
