// What a party ought to see. Claims are written in these terms, and no code uses them.
import ./dungeon { Dungeon }
import ./sheet { Cell, leads_away, share_a_side }
import ./sight { is_within, touches_line }
import ./tiles { Tile }

// Whether the players take this cell for rock.
pub spec fn seems_solid(dungeon: Dungeon, found: Set<Cell>, cell: Cell) -> Bool {
  dungeon.at(cell) == :rock or (dungeon.at(cell) == :secret_door and not found.has(cell))
}

pub spec fn seeming_tile(dungeon: Dungeon, found: Set<Cell>, cell: Cell) -> Tile {
  match dungeon.at(cell) {
    :secret_door if not found.has(cell) => :rock
    :trap(:dry) if not found.has(cell) => :floor
    :trap(:wet) if not found.has(cell) => :water
    else => dungeon.at(cell)
  }
}

// Whether the area has only rock and undiscovered secret doors around it, so that the players know
// of no way out but stairs. A secret room lies outside such an area.
pub spec fn seems_walled_in(dungeon: Dungeon, found: Set<Cell>, area: Set<Cell>) -> Bool {
  every cell in area {
    every other: Cell {
      if share_a_side(cell, other) { area.has(other) or seems_solid(dungeon, found, other) }
    }
  }
}

// All that decides a party's view.
pub data Outlook { dungeon: Dungeon, found: Set<Cell>, opened: Set<Cell>, lamp: Cell, range: Int }

// The party sees lit ground, and a shut door if there's lit ground on its near side.
pub spec fn Outlook.shows(self, cell: Cell) -> Bool {
  is_within(@lamp, cell, @range) and (@is_lit(cell) or (@is_shut_door(cell) and @faces_light(cell)))
}

pub spec fn Outlook.is_shut_door(self, cell: Cell) -> Bool {
  @dungeon.at(cell) is :door | :secret_door | :locked_door(_)
    and not seems_solid(@dungeon, @found, cell)
    and not @opened.has(cell)
}

pub spec fn Outlook.stops_light(self, cell: Cell) -> Bool {
  seems_solid(@dungeon, @found, cell) or @is_shut_door(cell)
}

pub spec fn Outlook.is_lit(self, cell: Cell) -> Bool {
  is_within(@lamp, cell, @range) and any ray: List<Cell> { @is_ray(cell, ray) }
}

// Each cell of a ray shares a side with the one before, so it can't slip through a corner.
pub spec fn Outlook.is_ray(self, to: Cell, ray: [Cell]) -> Bool {
  ray.first() == @lamp
    and ray.last() == to
    and (every cell in ray { not @stops_light(cell) and touches_line(@lamp, to, cell) })
    and (every i in 1..ray.size { share_a_side(ray[i - 1], ray[i]) })
}

pub spec fn Outlook.faces_light(self, cell: Cell) -> Bool {
  any front: Cell { @is_lit(front) and leads_away(@lamp, front, cell) }
}

// From an area whose sides all stop light, the party sees nothing outside but its shut doors,
// though its corners may be open.
pub proof fn view_stays_inside(outlook: Outlook, area: Set<Cell>, cell: Cell) {
  require outlook.lets_no_light_out(area) and outlook.shows(cell)
  claim area.has(cell)
    or (outlook.is_shut_door(cell) and any inner in area { share_a_side(inner, cell) })

  prove every to: Cell {
    every ray: List<Cell> {
      if outlook.is_ray(to, ray) { area.has(to) }
    }
  } by {
    ray_stays_inside(outlook, area, to, ray, ray.size - 1)
  }
}

// Whether the lamp is in the area, and all around it stops light. A shut door is enough for that.
pub spec fn Outlook.lets_no_light_out(self, area: Set<Cell>) -> Bool {
  area.has(@lamp) and every inner in area {
    every other: Cell {
      if share_a_side(inner, other) { area.has(other) or @stops_light(other) }
    }
  }
}

proof fn ray_stays_inside(outlook: Outlook, area: Set<Cell>, to: Cell, ray: [Cell], index: Int) {
  require outlook.lets_no_light_out(area) and outlook.is_ray(to, ray) and 0 <= index < ray.size
  claim area.has(ray[index])

  if index > 0 { ray_stays_inside(outlook, area, to, ray, index - 1) }
}
