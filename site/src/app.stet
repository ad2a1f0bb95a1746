import icons { Icon }
import json { Json }
import router
import storage
import widgets/tabs
import widgets/tooltips
import ./state/session
import ./views/draw_screen { DrawScreen }
import ./views/play_screen { PlayScreen }
import ./views/players_window { PlayersWindow }
import ./views/print_screen { PrintScreen }

table Screen | label: Str {
  draw       | "Draw"
  play       | "Play"
  print      | "Print"
}

Screen is Json

live screen = storage.slot("screen", Screen.draw, area: :session)

fn show(next: Screen) {
  session.end_step()
  @screen.set(next)
}

view Page() {
  if router.query("window") == "players" { <PlayersWindow/> } else { <Mapper/> }
}

view Mapper() {
  <div class="app dark">
    <TopBar/>
    <main>
      <tabs.Panel id="screens">
        match @screen.value {
          :draw => <DrawScreen/>
          :play => <PlayScreen/>
          :print => <PrintScreen/>
        }
      </tabs.Panel>
    </main>
    <tooltips.Tooltips/>
  </div>
}

view TopBar() {
  <header class="top-bar">
    <h1><Icon name={icons.map}/><span>"Dungeon Mapper"</span></h1>
    <tabs.Tabs
      id="screens"
      aria-label="Screens"
      items={Screen.all}
      selected={@screen.value}
      on.select={show(value)}
    >
      view label(item) { {item.label} }
    </tabs.Tabs>
    <div class="actions">
      <button
        class="ghost icon"
        aria-label="Undo"
        data-tip="Undo"
        disabled={not session.can_undo}
        on.click={session.step_back()}
      >
        <Icon name={icons.undo_2}/>
      </button>
      <button
        class="ghost icon"
        aria-label="Redo"
        data-tip="Redo"
        disabled={not session.can_redo}
        on.click={session.step_forward()}
      >
        <Icon name={icons.redo_2}/>
      </button>
    </div>
  </header>
}
