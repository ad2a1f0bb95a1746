// What can be painted in a cell.

// A key opens every door that has its kind of lock. The letter tells them apart without color.
// In a saved file, the digit stands for its key in water.
pub table Lock | letter: Str | digit: Str {
  gold         | "G"         | "1"
  ruby         | "R"         | "2"
  jade         | "J"         | "3"
  cobalt       | "C"         | "4"
  amethyst     | "A"         | "5"
}

// Keys, traps and treasure are things. A thing stands on floor, or in shallow water.
pub type Footing = dry | wet

pub type Tile =
  | rock
  | floor
  | water
  | deep_water
  | door
  | secret_door
  | locked_door(Lock)
  | key(Lock, Footing)
  | entrance
  | stairs_down
  | stairs_up
  | trap(Footing)
  | treasure(Footing)

// Whether someone could stand here, given any key that it takes.
pub fn Tile.is_walkable(self) -> Bool { self is not :rock | :deep_water }

pub fn Tile.is_door(self) -> Bool { self is :door | :secret_door | :locked_door(_) }

// Rooms are made of ground, and light passes over it. Water and things count, but doors don't.
pub fn Tile.is_ground(self) -> Bool {
  claim result == (self is not :rock | :door | :secret_door | :locked_door(_))

  self != :rock and not @is_door()
}

pub fn Tile.is_stairs(self) -> Bool { self is :stairs_down | :stairs_up }

// Whether a map marks it with a symbol, as it does a door, a key or stairs.
pub fn Tile.has_symbol(self) -> Bool { self is not :rock | :floor | :water | :deep_water }

pub fn Tile.is_key_to(self, lock: Lock) -> Bool {
  claim result == (self == :key(lock, :dry) or self == :key(lock, :wet))

  self is :key(own, _) and own == lock
}

// What's left when any thing is taken away.
pub fn Tile.emptied(self) -> Tile {
  match self {
    :key(_, :dry) | :trap(:dry) | :treasure(:dry) => :floor
    :key(_, :wet) | :trap(:wet) | :treasure(:wet) => :water
    else => self
  }
}

// Whether there's shallow water here, bare or with a thing in it.
pub fn Tile.has_shallow_water(self) -> Bool { @emptied() == :water }

// A thing keeps any shallow water that it's painted on. Other tiles replace all that was there.
pub fn Tile.painted_on(self, under: Tile) -> Tile {
  footing = if under.has_shallow_water() { Footing.wet } else { Footing.dry }
  match self {
    :key(lock, _) => :key(lock, footing)
    :trap(_) => :trap(footing)
    :treasure(_) => :treasure(footing)
    else => self
  }
}

// A thing apart from its water, as it's counted and given a symbol.
pub fn Tile.on_floor(self) -> Tile { @painted_on(:floor) }

pub fn Tile.noun(self) -> Text {
  match self {
    :rock => "rock"
    :floor => "floor"
    :water => "water"
    :deep_water => "deep water"
    :door => "door"
    :secret_door => "secret door"
    :locked_door(lock) => "{lock.name} door"
    :key(lock, _) => "{lock.name} key"
    :entrance => "entrance"
    :stairs_down => "stairs down"
    :stairs_up => "stairs up"
    :trap(_) => "trap"
    :treasure(_) => "treasure"
  }
}

// The character that stands for this tile in a saved file.
pub fn Tile.symbol(self) -> Text {
  match self {
    :rock => "#"
    :floor => "."
    :water => "~"
    :deep_water => "="
    :door => "+"
    :secret_door => "S"
    :locked_door(lock) => lock.letter
    :key(lock, :dry) => lock.letter.lower_ascii()
    :key(lock, :wet) => lock.digit
    :entrance => "<"
    :stairs_down => ">"
    :stairs_up => "U"
    :trap(:dry) => "^"
    :trap(:wet) => "*"
    :treasure(:dry) => "$"
    :treasure(:wet) => "%"
  }
}

const plain_tiles: List<Tile> = [
  :rock, :floor, :water, :deep_water, :door, :secret_door, :entrance, :stairs_down, :stairs_up,
]

const things: List<Tile> = Footing.all.flat_map(
  footing => Lock.all.map(lock => Tile.key(lock, footing)) + [:trap(footing), :treasure(footing)]
)

const all_tiles: List<Tile> = plain_tiles + Lock.all.map(lock => Tile.locked_door(lock)) + things

pub fn Tile.from_symbol(symbol: u8) -> Tile? {
  all_tiles.first_where(tile => tile.symbol()[0] == symbol)
}

test "each tile has a symbol of its own" (tile: Tile) {
  expect Tile.from_symbol(tile.symbol()[0]) == tile
}
