// Why it makes no difference to a walk that the hidden doors are walled up.
part of moves

proof fn walk_holds_in_the_real_dungeon(
  before: Party,
  after: Party,
  dungeon: Dungeon,
  known: Dungeon,
) {
  require known.level_count() == dungeon.level_count()
  require every cell: Cell {
    known.at(cell)
      == if seems_solid(dungeon, before.found, cell) { :rock } else { dungeon.at(cell) }
  }

  require after.has_only_walked(before, known)
  claim after.has_only_walked(before, dungeon)

  same_tiles_are_found(known, dungeon, :entrance)
  prove before.place(known) == before.place(dungeon) and after.place(known) == after.place(dungeon)
  prove every area: Set<Cell> {
    if before.is_confined(dungeon, area) { before.is_confined(known, area) }
  }
}
