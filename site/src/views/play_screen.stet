// Where the game master leads the party through the dungeon.
import icons { Icon }
import ../rules/drawing
import ../state/playing
import ../state/screens
import ../state/session
import ./board { Board }
import ./lamplight { MastersView, PlayersView }
import ./party_panel { Lamps, PartyStatus, RoomHere, Secrets, WaysIn }

pub view PlayScreen() {
  <div class="screen">
    <TableTop shows_secrets={screens.shows_secrets}/>
    <aside class="panel">
      <section>
        <div class="segmented" role="group" aria-label="Whose map">
          <button aria-pressed={screens.shows_secrets} on.click={screens.show_secrets(true)}>
            "Game master"
          </button>
          <button aria-pressed={not screens.shows_secrets} on.click={screens.show_secrets(false)}>
            "Players"
          </button>
        </div>
        <a class="button" href="?window=players" target="_blank">
          <Icon name={icons.monitor}/>"Open a window for the players"
        </a>
      </section>
      <Lamps/>
      <PartyStatus/>
      if screens.shows_secrets {
        <RoomHere/>
        <Secrets/>
        <WaysIn/>
      }
    </aside>
  </div>
}

view TableTop(shows_secrets: Bool) {
  live scene = drawing.players_scene(session.dungeon, session.party)

  <div class="table-top">
    <Board
      aria-label="Map"
      level={0}
      grip={if @scene.marker is some(cell) { :near(cell) } else { :nowhere }}
      followed={@scene.marker}
      key_presses={playing.steps_tried}
      on.grab={session.begin_drag(value.cell.level)}
      on.pull={playing.drag_to(value)}
      on.release={session.end_step()}
      on.interrupt={session.end_step()}
      on.arrow={playing.step(value.0, value.1)}
      on.tap={playing.tap(value, by_game_master: shows_secrets)}
    >
      if shows_secrets {
        <MastersView
          scene={@scene}
          map={drawing.full_map(session.dungeon, session.party, 0)}
          survey={session.findings}
        />
      } else {
        <PlayersView scene={@scene}/>
      }
    </Board>
    <p class="hint" role="status">
      if playing.news is some(text) {
        <b class="news">{text}</b>
      } else if @scene.marker is none {
        <b>"The party has no way in. Go to Draw, and paint an entrance."</b>
      } else {
        <span><b>"Drag the flame"</b>" to explore, or click a place that the party has seen."</span>
      }
      <span class="place">{@scene.marker?.label() else ""}</span>
    </p>
  </div>
}
