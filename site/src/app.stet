import router
import widgets/dialog
import widgets/shortcuts
import widgets/tabs
import widgets/toasts
import widgets/tooltips
import ./state/commands
import ./state/screens { Screen }
import ./views/draw_screen { DrawScreen }
import ./views/help { Help }
import ./views/play_screen { PlayScreen }
import ./views/players_window { PlayersWindow }
import ./views/print_screen { PrintScreen }
import ./views/top_bar { TopBar }

view Page() {
  if router.query("window") == "players" { <PlayersWindow/> } else { <Mapper/> }
}

view Mapper() {
  var listener = shortcuts.Listener()

  <div
    class="app dark"
    on.keydown={
      if @listener.press(event, commands.available) is some(order) { commands.obey(order) }
    }
  >
    <TopBar>
      <tabs.Tabs
        id="screens"
        aria-label="Screens"
        items={Screen.all}
        selected={screens.current}
        on.select={screens.show(value)}
      >
        view label(item) { {item.label} }
      </tabs.Tabs>
    </TopBar>
    <main>
      <tabs.Panel id="screens">
        match screens.current {
          :draw => <DrawScreen/>
          :play => <PlayScreen/>
          :print => <PrintScreen/>
        }
      </tabs.Panel>
    </main>
    if commands.shows_help { <Help/> }
    <dialog.ConfirmDialog/>
    <toasts.ToastList/>
    <tooltips.Tooltips/>
  </div>
}
