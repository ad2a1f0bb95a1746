// The pages that are printed for the players.
import ./adventure { Adventure }
import ./drawing { Drawing }

// One level. It has no number, since a gap in the numbers would give a secret level away.
pub data Page { name: Text, map: Drawing }

pub fn floor_plan(adventure: Adventure) -> List<Page> {
  pages(adventure, level => drawing.floor_plan(adventure.dungeon, adventure.party, level))
}

pub fn map_so_far(adventure: Adventure) -> List<Page> {
  pages(adventure, level => drawing.players_map(adventure.dungeon, adventure.party, level))
}

// A level with nothing to show gets no page.
fn pages(adventure: Adventure, draw: pure fn(Int) -> Drawing) -> List<Page> {
  List
    .filled_by(adventure.dungeon.level_count(), level => Page {
      name: adventure.level_name(level).trim(),
      map: draw(level),
    })
    .filter(page => not page.map.ground.is_empty())
}
