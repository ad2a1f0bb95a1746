import widgets/dialog
import widgets/shortcuts
import ../state/commands

pub view Help() {
  <dialog.Dialog class="help" aria-label="How it works" on.close={commands.close_help()}>
    <h2>"How it works"</h2>
    <p>
      <b>"Draw. "</b>
      "Drag out rooms, join them with floor and doors, and paint an entrance for a way in. "
      "Add levels over the map, and join them with stairs down and up on the same square. "
      "The right button erases, and the wheel zooms. "
      "On the map, the arrow keys move a cursor, and Space begins and ends a stroke."
    </p>
    <p>
      <b>"Play. "</b>
      "Drag the flame. The party opens doors and picks up keys as it walks. "
      "On stairs, press Take the stairs. "
      "A secret door is a wall until they search beside it, or you click it on your own map."
    </p>
    <p>
      <b>"Print. "</b>"Take the full map for yourself, and hand out one with the secrets hidden."
    </p>
    <shortcuts.Sheet commands={commands.available}/>
    <footer><button class="primary" on.click={commands.close_help()}>"Close"</button></footer>
  </dialog.Dialog>
}
