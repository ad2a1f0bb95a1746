// Where the game master leads the party through the dungeon.
import icons { Icon }
import ../rules/drawing
import ../state/playing
import ../state/screens
import ../state/session
import ./board { Board }
import ./lamplight { MastersView, PlayersView }
import ./level_bar { LevelName, LevelViewer }
import ./party_panel { Lamps, PartyStatus, RoomHere, Secrets, WaysIn }

pub view PlayScreen() {
  task follow_party {
    restart on playing.party_level

    session.show_level(playing.party_level)
  }

  <div class="screen">
    <TableTop shows_secrets={screens.shows_secrets}/>
    <aside class="panel">
      <section>
        <div class="segmented" role="group" aria-label="Whose map">
          <button aria-pressed={screens.shows_secrets} on.click={screens.show_secrets(true)}>
            "Game master"
          </button>
          <button aria-pressed={not screens.shows_secrets} on.click={screens.show_secrets(false)}>
            "Players"
          </button>
        </div>
        <a class="button" href="?window=players" target="_blank">
          <Icon name={icons.monitor}/>"Open a window for the players"
        </a>
      </section>
      <Lamps/>
      <PartyStatus/>
      if screens.shows_secrets {
        <RoomHere/>
        <Secrets/>
        <WaysIn/>
      }
    </aside>
  </div>
}

view TableTop(shows_secrets: Bool) {
  live scene = if shows_secrets {
    drawing.masters_scene(session.dungeon, session.party, playing.level)
  } else {
    drawing.players_scene(session.dungeon, session.party)
  }

  // The players are never told a level's number.
  live place = playing.place.map(cell => if shows_secrets {
    session.dungeon.label(cell)
  } else {
    cell.label()
  })

  <div class="table-top">
    if shows_secrets { <LevelViewer/> } else { <LevelName name={session.current.whereabouts()}/> }
    <Board
      aria-label="Map"
      level={playing.level}
      grip={if @scene.marker is some(cell) { :near(cell) } else { :nowhere }}
      followed={@scene.marker}
      key_presses={playing.steps_tried}
      on.grab={session.begin_drag(value.cell.level)}
      on.pull={playing.drag_to(value)}
      on.release={session.end_step()}
      on.interrupt={session.end_step()}
      on.arrow={playing.step(value.0, value.1)}
      on.tap={playing.tap(value, by_game_master: shows_secrets)}
    >
      if shows_secrets {
        <MastersView
          scene={@scene}
          map={drawing.full_map(session.dungeon, session.party, playing.level)}
          survey={session.findings}
          level={playing.level}
        />
      } else {
        <PlayersView scene={@scene}/>
      }
    </Board>
    <p class="hint" role="status">
      if playing.news is some(text) {
        <b class="news">{text}</b>
      } else if playing.place is none {
        <b>"The party has no way in. Go to Draw, and paint an entrance."</b>
      } else if not playing.can_act {
        <span><b>"The party is elsewhere."</b>" Click a secret or an entrance."</span>
      } else {
        <span><b>"Drag the flame"</b>" to explore, or click a place that the party has seen."</span>
      }
      <span class="place">{@place else ""}</span>
    </p>
  </div>
}
