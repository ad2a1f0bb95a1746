// The pages that are printed for the players.
import ./adventure { Adventure }
import ./drawing { Drawing, is_secret_level, secret_levels_stay_off_the_maps }
import ./frames { Frame, whole_sheet }
import ./sheet { Cell }

// One level. It has no number, since a gap in the numbers would give a secret level away.
pub data Page { name: Text, map: Drawing }

// Its pages share a frame, so that the stairs line up when they're stacked.
pub data Handout { frame: Frame, pages: List<Page> }

pub fn floor_plan(adventure: Adventure) -> Handout {
  Handout {
    frame: drawing.plan_frame(adventure.dungeon, adventure.party),
    pages: pages(adventure, level => drawing.floor_plan(adventure.dungeon, adventure.party, level)),
  }
}

// It keeps the whole sheet, for the players to pencil in the rest.
pub fn map_so_far(adventure: Adventure) -> Handout {
  Handout {
    frame: whole_sheet,
    pages: pages(
      adventure,
      level => drawing.players_map(adventure.dungeon, adventure.party, level),
    ),
  }
}

// A level with nothing to show gets no page.
fn pages(adventure: Adventure, draw: pure fn(Int) -> Drawing) -> List<Page> {
  List
    .filled_by(adventure.dungeon.level_count(), level => Page {
      name: adventure.level_name(level).trim(),
      map: draw(level),
    })
    .filter(page => not page.map.ground.is_empty())
}

// Each page of a handout has the name and the map of some level other than a secret one.
pub proof fn secret_levels_get_no_page(adventure: Adventure, area: Set<Cell>, secret: Int) {
  require is_secret_level(adventure.dungeon, adventure.party, area, secret)
  claim every page in floor_plan(adventure).pages {
    any level: Int {
      level != secret
        and page.name == adventure.level_name(level).trim()
        and page.map == drawing.floor_plan(adventure.dungeon, adventure.party, level)
    }
  }

  claim every page in map_so_far(adventure).pages {
    any level: Int {
      level != secret
        and page.name == adventure.level_name(level).trim()
        and page.map == drawing.players_map(adventure.dungeon, adventure.party, level)
    }
  }

  secret_levels_stay_off_the_maps(adventure.dungeon, adventure.party, area, secret)
}
