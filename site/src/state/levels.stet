// Adding, naming and removing levels.
import ../rules/dungeon { most_levels }
import ./session

pub live count = session.dungeon.level_count()
pub live can_add = @count < most_levels
pub live can_remove = @count > 1

pub fn add() {
  added = @count
  session.change(added, it => it.dungeon.add_level())
  session.show_level(added)
}

pub fn remove() { session.change(@count - 1, it => it.remove_level()) }

pub fn rename(level: Int, name: Str) {
  session.type_in("level {level}", level, it => it.name_level(level, name))
}
