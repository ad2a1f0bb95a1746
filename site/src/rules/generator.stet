// Rolls a dungeon to start from. Its chambers form a tree, and each key is put in a chamber that
// was dug before its door was, so the dungeon can always be finished.
import random { Rng }
import ./adventure { Adventure }
import ./dungeon { Dungeon }
import ./sheet { Cell }
import ./tiles { Lock, Tile }

const chamber_count = 10

// Chambers are dug around the points of a coarse grid, which keeps rock between them.
const hub_spacing = 9
const hubs: List<Cell> = [4, 13, 21].flat_map(y => [4, 13, 22, 31].map(x => Cell { x, y }))

const moods: List<Text> = ["Sunken", "Whispering", "Ashen", "Forgotten", "Hungry", "Gilded"]
const places: List<Text> = ["Barrow", "Vaults", "Cistern", "Warrens", "Sanctum", "Undercroft"]

// A chamber is entered by a straight passage from the one whose index is `parent`, unless it's the
// first.
type Chamber { hub: Cell, parent: Int?, top_left: Cell, bottom_right: Cell }

pub fn roll(seed: Int) -> Adventure {
  var dice = random.new(seed), dungeon = Dungeon.solid_rock()
  chambers = lay_out(edit dice)
  for chamber in chambers { dig(edit dungeon, chamber, edit dice) }
  doors = choose_doors(edit dice)
  for index, chamber in chambers {
    parent = chamber.parent else continue
    connect(edit dungeon, chamber, chambers[parent], doors[index], edit dice)
  }

  scatter(edit dungeon, :entrance, chambers[0], edit dice)
  for index, door in doors {
    if door is :locked_door(lock) {
      scatter(edit dungeon, :key(lock, :dry), chambers[index - 1 - dice.below(2)], edit dice)
    }
  }

  for chamber in chambers[chamber_count - 2..] {
    scatter(edit dungeon, :treasure(:dry), chamber, edit dice)
  }

  Adventure { title: "The {pick(moods, edit dice)} {pick(places, edit dice)}", dungeon }
}

fn pick<T: Copy>(items: [T], edit dice: Rng) -> T { items[dice.below(items.size)] }

fn lay_out(edit dice: Rng) -> List<Chamber> {
  var chambers: List<Chamber> = [chamber_at(pick(hubs, edit dice), none, edit dice)]
  while chambers.size < chamber_count {
    parent = dice.below(chambers.size)
    hub = pick(hubs.filter(other => other.distance(chambers[parent].hub) <= hub_spacing), edit dice)
    if chambers.all(chamber => chamber.hub != hub) {
      chambers.push(chamber_at(hub, parent, edit dice))
    }
  }

  chambers
}

fn chamber_at(hub: Cell, parent: Int?, edit dice: Rng) -> Chamber {
  top_left = hub.moved(-1 - dice.below(3), -1 - dice.below(3))
  Chamber { hub, parent, top_left, bottom_right: hub.moved(1 + dice.below(3), 1 + dice.below(3)) }
}

// The way into each chamber. The first has none, and the last is a secret.
fn choose_doors(edit dice: Rng) -> List<Tile> {
  var doors =
    List.filled_by(chamber_count, _ => pick([Tile.door, Tile.door, Tile.floor], edit dice))
  for index, lock in dice.sample(Lock.all, 3) { doors[4 + 2 * index] = :locked_door(lock) }
  doors[chamber_count - 1] = :secret_door
  doors
}

// The cells that are at least `inset` from the chamber's walls.
fn Chamber.cells(self, inset: Int = 0) -> List<Cell> {
  sheet.rectangle(@top_left.moved(inset, inset), @bottom_right.moved(-inset, -inset))
}

fn Chamber.corners(self, inset: Int = 0) -> List<Cell> {
  (first, last) = (@top_left.moved(inset, inset), @bottom_right.moved(-inset, -inset))
  [first, last, Cell { ..first, y: last.y }, Cell { ..first, x: last.x }]
}

// A large chamber gets rounded corners, pillars or a pool.
fn dig(edit dungeon: Dungeon, chamber: Chamber, edit dice: Rng) {
  fill(edit dungeon, chamber.cells(), :floor)
  (first, last) = (chamber.top_left, chamber.bottom_right)
  if min(last.x - first.x, last.y - first.y) < 4 { return }
  match dice.below(3) {
    0 => fill(edit dungeon, chamber.corners(), :rock)
    1 => fill(edit dungeon, chamber.corners(inset: 1), :rock)
    else => {
      fill(edit dungeon, chamber.cells(inset: 1), :water)
      fill(edit dungeon, chamber.cells(inset: 2), :deep_water)
    }
  }
}

fn fill(edit dungeon: Dungeon, cells: [Cell], tile: Tile) {
  for cell in cells { dungeon.paint(cell, tile) }
}

fn connect(edit dungeon: Dungeon, chamber: Chamber, parent: Chamber, door: Tile, edit dice: Rng) {
  indoors = chamber.cells() + parent.cells()
  passage = sheet.rectangle(chamber.hub, parent.hub)
    .filter(cell => not indoors.has(cell))
    .sorted_by(cell => cell.distance(parent.hub))
  fill(edit dungeon, passage, :floor)
  if dice.chance(0.3) { dungeon.paint(pick(passage, edit dice), :trap(:dry)) }

  // The door is in the parent's wall, since a dead end would give a secret one away.
  dungeon.paint(passage[0], door)
}

fn scatter(edit dungeon: Dungeon, tile: Tile, chamber: Chamber, edit dice: Rng) {
  dungeon.paint(pick(chamber.cells().filter(cell => dungeon.at(cell) == :floor), edit dice), tile)
}
