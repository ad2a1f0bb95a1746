import random
import ./dungeon { Dungeon, level_break }
import ./sheet { Cell }
import ./tiles { Tile }

// Rows are parted by "/", and levels by " over ".
pub fn drawn(text: Str) -> Dungeon {
  Dungeon.read(text.replace("/", "\n").replace(" over ", level_break))
    else panic("That isn't a dungeon.")
}

// The gold door is on the top level, and its key is in the room at the foot of the stairs.
pub const key_below = "<>G../..#.. over .U./..g"

// The cell that the margins call `label`, such as "B3", on the level that the page numbers `on`.
pub fn at(label: Str, on: Int = 1) -> Cell {
  cell = Cell {
    x: (label[1..].to_int() else panic("That isn't a cell.")) - 1,
    y: Int(label[0]) - 65,
    level: on - 1,
  }

  if not cell.is_on_sheet() { panic("The margins have no such label.") }
  cell
}

// Fills a square in each sheet's corner with tiles that are picked at random from `mix`.
pub fn scattered(seed: Int, side: Int, mix: [Tile], levels: Int = 1) -> Dungeon {
  var dungeon = Dungeon.solid_rock(), dice = random.new(seed)
  for level in 0..levels {
    if level > 0 { dungeon.add_level() }
    for y in 0..side {
      for x in 0..side {
        dungeon.paint(Cell { x, y, level }, mix[dice.below(mix.size)])
      }
    }
  }

  dungeon
}

pub const a_bit_of_everything: List<Tile> = List.filled(14, Tile.floor) + [
  :rock, :rock, :rock, :rock, :water, :deep_water, :door, :secret_door, :trap(:dry),
  :treasure(:dry), :entrance, :stairs_down, :locked_door(:gold), :locked_door(:ruby),
  :key(:gold, :dry), :key(:ruby, :dry), :trap(:wet), :treasure(:wet), :key(:gold, :wet),
  :stairs_up,
]

// This makes many closets and small rooms, and few of them have any bare floor.
pub const crowded: List<Tile> = List.filled(7, Tile.rock) + [
  :door, :door, :floor, :water, :deep_water, :trap(:wet), :treasure(:dry), :key(:gold, :dry),
  :entrance, :stairs_down, :stairs_up,
]
