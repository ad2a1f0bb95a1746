// Where the rooms' numbers are written on the game master's maps.
import ./dungeon { Dungeon }
import ./rooms { Room }
import ./sheet { Cell }

// A number is written on `cell`. If that's outside its room, it points to the room's `target`.
pub data Place { cell: Cell, target: Cell? = none }

// A place for each room's number, in the same order. A room that has a symbol on every square has
// its number outside.
pub fn places(dungeon: Dungeon, all_rooms: [Room]) -> List<Place> {
  claim result.size == all_rooms.size
  claim every place in result { not dungeon.at(place.cell).has_symbol() }
  claim every index, room in all_rooms {
    if room.cells.any(cell => not dungeon.at(cell).has_symbol()) {
      room.cells.has(result[index].cell)
    }
  }

  middles = all_rooms.map(room => middle(room, dungeon))
  var found = List<Place>(), taken = Set.of(middles)
  for index, room in all_rooms {
    place = if dungeon.at(middles[index]).has_symbol() {
      beside(dungeon, room, taken)
    } else {
      Place { cell: middles[index] }
    }

    taken.add(place.cell)
    found.push(place)
  }

  found
}

// The cell that's nearest the room's middle, of its bare floor, or failing that, of its bare water.
// A number goes here unless it has a symbol, and it stands for the room when one is pointed out.
pub fn middle(room: Room, dungeon: Dungeon) -> Cell {
  claim room.cells.has(result)
  claim every cell in room.cells {
    if dungeon.at(cell) == :floor { dungeon.at(result) == :floor }
  }

  claim every cell in room.cells {
    if not dungeon.at(cell).has_symbol() { not dungeon.at(result).has_symbol() }
  }

  cells = room.cells.keys()
  (total_x, total_y) = (cells.sum(cell => cell.x), cells.sum(cell => cell.y))
  best = cells.min_by(cell => {
    (across, down) = (cell.x * cells.size - total_x, cell.y * cells.size - total_y)
    (dungeon.at(cell) != :floor, dungeon.at(cell).has_symbol(), across * across + down * down)
  })

  best else panic("A room has at least one cell.")
}

// The best free square that touches the room, or if there's none, of those that are next nearest.
// Rock is best, on the sheet, square to the room, and with little else around it.
fn beside(dungeon: Dungeon, room: Room, taken: Set<Cell>) -> Place {
  claim not dungeon.at(result.cell).has_symbol() and not taken.has(result.cell)

  var near = room.cells.keys()
  loop {
    near = Set.of(near + near.flat_map(cell => cell.ring())).keys()
    free = near.filter(cell => not dungeon.at(cell).has_symbol() and not taken.has(cell))
    best = free.min_by(
      cell => (
        dungeon.at(cell) != :rock,
        not cell.is_on_sheet(),
        cell.distance(nearest(room, cell)),
        cell.neighbors().count(other => dungeon.at(other) != :rock),
      )
    )
    if best is some(cell) { return Place { cell, target: nearest(room, cell) } }
  }
}

fn nearest(room: Room, to: Cell) -> Cell {
  room.cells.keys().min_by(cell => cell.distance(to)) else panic("A room has at least one cell.")
}
