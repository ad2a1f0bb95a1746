// The bar over the map, which says what level it is.
import icons { Icon }
import ../state/levels
import ../state/session

pub view LevelEditor() {
  <div class="level-bar">
    <LevelPicker/>
    <input
      aria-label="Level name"
      placeholder="Name this level"
      key={session.level}
      value={session.current.level_name(session.level)}
      on.input={levels.rename(session.level, value)}
    />
    <div class="row">
      <button class="ghost small" disabled={not levels.can_add} on.click={levels.add()}>
        <Icon name={icons.plus}/>"Add a level"
      </button>
      <button class="ghost small" disabled={not levels.can_remove} on.click={levels.remove()}>
        <Icon name={icons.trash_2}/>"Remove level {levels.count}"
      </button>
    </div>
  </div>
}

// A dungeon of one level has nothing to pick, and may have no name to show.
pub view LevelViewer() {
  name = session.current.level_name(session.level).trim()

  if levels.count > 1 or not name.is_empty() {
    <div class="level-bar">
      if levels.count > 1 { <LevelPicker/> }
      <LevelName name={name}/>
    </div>
  }
}

// This is given only a name, so the players can be shown it.
pub view LevelName(name: Str) {
  if not name.is_empty() { <h2 class="level-name">{name}</h2> }
}

view LevelPicker() {
  <div class="row">
    <span class="muted" aria-hidden="true">"Level"</span>
    <div class="segmented" role="group" aria-label="Levels">
      for level in 0..levels.count {
        <button
          aria-label="Level {level + 1}"
          aria-pressed={level == session.level}
          data-tip={session.current.level_heading(level)}
          on.click={session.show_level(level)}
        >
          "{level + 1}"
        </button>
      }
    </div>
  </div>
}
