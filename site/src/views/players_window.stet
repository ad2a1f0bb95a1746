// A window for a second screen. It has the players' map and nothing else, and follows what the game
// master's window saves.
import ../rules/drawing
import ../state/session
import ./board { Board }
import ./lamplight { PlayersView }
import ./level_bar { LevelName }

pub view PlayersWindow() {
  <main class="players-window dark">
    <LevelName name={session.current.whereabouts()}/>
    <Board aria-label="Players' map" level={session.party.level(session.dungeon)} grip={:nowhere}>
      <PlayersView scene={drawing.players_scene(session.dungeon, session.party)}/>
    </Board>
  </main>
}
