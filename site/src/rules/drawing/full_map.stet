// The game master's map, which has everything.
part of drawing

pub fn full_map(dungeon: Dungeon, party: Party, level: Int) -> Drawing {
  ground = sheet.cells(level).filter(cell => dungeon.at(cell) != :rock)
  ink(squares(dungeon, ground), party.trodden)
}

// The frame of every page of the full map.
pub fn full_frame(dungeon: Dungeon) -> Frame {
  spec is_blank = every cell: Cell { dungeon.at(cell) == :rock }
  claim if is_blank { result == whole_sheet }
  claim surrounds_dungeon(result, dungeon)
  claim every other: Frame {
    if not is_blank and surrounds_dungeon(other, dungeon) { result.is_within(other) }
  }

  frames.around(dungeon.cells().filter(cell => dungeon.at(cell) != :rock))
}

spec fn surrounds_dungeon(frame: Frame, dungeon: Dungeon) -> Bool {
  every cell: Cell {
    if dungeon.at(cell) != :rock { frame.surrounds(cell) }
  }
}
