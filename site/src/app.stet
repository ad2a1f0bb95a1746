import json { Json }
import router
import storage
import widgets/dialog
import widgets/tabs
import widgets/toasts
import widgets/tooltips
import ./state/session
import ./views/draw_screen { DrawScreen }
import ./views/play_screen { PlayScreen }
import ./views/players_window { PlayersWindow }
import ./views/print_screen { PrintScreen }
import ./views/top_bar { TopBar }

table Screen | label: Str {
  draw       | "Draw"
  play       | "Play"
  print      | "Print"
}

Screen is Json

live screen = storage.slot("screen", Screen.draw, area: :session)

fn show(next: Screen) {
  session.end_step()
  @screen.set(next)
}

view Page() {
  if router.query("window") == "players" { <PlayersWindow/> } else { <Mapper/> }
}

view Mapper() {
  <div class="app dark">
    <TopBar>
      <tabs.Tabs
        id="screens"
        aria-label="Screens"
        items={Screen.all}
        selected={@screen.value}
        on.select={show(value)}
      >
        view label(item) { {item.label} }
      </tabs.Tabs>
    </TopBar>
    <main>
      <tabs.Panel id="screens">
        match @screen.value {
          :draw => <DrawScreen/>
          :play => <PlayScreen/>
          :print => <PrintScreen/>
        }
      </tabs.Panel>
    </main>
    <dialog.ConfirmDialog/>
    <toasts.ToastList/>
    <tooltips.Tooltips/>
  </div>
}
