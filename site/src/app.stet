import ./rules/drawing
import ./rules/party { Party }
import ./rules/sample
import ./rules/survey { Survey }
import ./views/paper { Paper, RoomNumbers }

view Page() {
  <main class="dark">
    <svg id="map" viewBox={paper.view_box} role="img" aria-label="Map">
      <Paper drawing={drawing.full_map(sample.dungeon(), Party {})}/>
      <RoomNumbers survey={Survey(sample.dungeon())}/>
    </svg>
  </main>
}
