import icons { Icon }
import ../rules/tiles { Lock }
import ../state/painting { Tool }
import ./symbols { Swatch }

pub view Toolbox() {
  <section class="toolbox" aria-label="Tools">
    for tool in Tool.all {
      <ToolButton tool={tool}/>
      if tool == :key { <LockPicker/> }
    }
  </section>
}

view ToolButton(tool: Tool) {
  <button
    class="plain tool"
    aria-label={tool.label}
    aria-keyshortcuts={tool.shortcut}
    aria-pressed={painting.tool == tool}
    on.click={painting.choose_tool(tool)}
  >
    if tool == :room {
      <Icon name={icons.square_dashed}/>
    } else if painting.tile_for(tool, painting.lock) is some(tile) {
      <Swatch tile={tile}/>
    } else {
      <Icon name={icons.mouse_pointer_2}/>
    }
    <span>{tool.label}</span>
    <small>{tool.shortcut.upper_ascii()}</small>
  </button>
}

view LockPicker() {
  <div class="locks" role="group" aria-label="Color of lock and key">
    for lock in Lock.all {
      <button
        class="plain lock-{lock.name}"
        aria-label={lock.name}
        data-tip="The {lock.name} lock and key"
        aria-pressed={painting.lock == lock}
        on.click={painting.choose_lock(lock)}
      >
        {lock.letter}
      </button>
    }
  </div>
}
