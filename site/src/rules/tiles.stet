// What can be painted in a cell.

// A key opens every door that has its kind of lock. The letter tells them apart without color.
pub table Lock | letter: Str {
  gold         | "G"
  ruby         | "R"
  jade         | "J"
  cobalt       | "C"
  amethyst     | "A"
}

pub type Tile =
  | rock
  | floor
  | water
  | deep_water
  | door
  | secret_door
  | locked_door(Lock)
  | key(Lock)
  | entrance
  | stairs_down
  | trap
  | treasure

// Whether someone could stand here, given any key that it takes.
pub fn Tile.is_walkable(self) -> Bool { self is not :rock | :deep_water }

pub fn Tile.is_door(self) -> Bool { self is :door | :secret_door | :locked_door(_) }

pub fn Tile.noun(self) -> Text {
  match self {
    :rock => "rock"
    :floor => "floor"
    :water => "water"
    :deep_water => "deep water"
    :door => "door"
    :secret_door => "secret door"
    :locked_door(lock) => "{lock.name} door"
    :key(lock) => "{lock.name} key"
    :entrance => "entrance"
    :stairs_down => "stairs down"
    :trap => "trap"
    :treasure => "treasure"
  }
}

// The character that stands for this tile in a saved file.
pub fn Tile.symbol(self) -> Text {
  match self {
    :rock => "#"
    :floor => "."
    :water => "~"
    :deep_water => "="
    :door => "+"
    :secret_door => "S"
    :locked_door(lock) => lock.letter
    :key(lock) => lock.letter.lower_ascii()
    :entrance => "<"
    :stairs_down => ">"
    :trap => "^"
    :treasure => "$"
  }
}

const plain_tiles: List<Tile> = [
  :rock, :floor, :water, :deep_water, :door, :secret_door, :entrance, :stairs_down, :trap,
  :treasure,
]

const all_tiles: List<Tile> =
  plain_tiles + Lock.all.map(lock => Tile.locked_door(lock)) + Lock.all.map(lock => Tile.key(lock))

pub fn Tile.from_symbol(symbol: u8) -> Tile? {
  all_tiles.first_where(tile => tile.symbol()[0] == symbol)
}

test "each tile has a symbol of its own" (tile: Tile) {
  expect Tile.from_symbol(tile.symbol()[0]) == tile
}
