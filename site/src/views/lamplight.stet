// A map in play: darkness lies over it, and the party's marker stands in a pool of light.
import ../rules/drawing { Drawing, Scene }
import ../rules/outline { unit }
import ../rules/sheet { Cell }
import ../rules/survey { Survey }
import ./paper { Paper }
import ./room_numbers { RoomNumbers }
import ./symbols { centered_on }

// Here the darkness is only for show, since what the players haven't seen isn't drawn under it.
pub view PlayersView(scene: Scene) {
  <g class="lamplight">
    <Paper drawing={scene.map}><Darkness scene={scene}/></Paper>
    if scene.marker is some(cell) { <Marker cell={cell}/> }
  </g>
}

pub view MastersView(scene: Scene, map: Drawing, survey: Survey, level: Int) {
  <g class="lamplight thin">
    <Paper drawing={map}><Darkness scene={scene}/></Paper>
    <RoomNumbers survey={survey} level={level}/>
    if scene.marker is some(cell) { <Marker cell={cell}/> }
  </g>
}

view Darkness(scene: Scene) {
  if scene.marker is some(cell) { <Falloff lamp={cell} range={scene.range}/> }
  <mask id="unlit">
    <Cover class="unknown"/>
    <path class="remembered-rock" d={scene.map.hatching}/>
    <path class="remembered" d={scene.map.ground}/>
    <path d={scene.light} fill="url(#falloff)"/>
  </mask>
  <path class="glow" d={scene.light}/>
  <Cover class="darkness" mask="url(#unlit)"/>
}

// It's a little larger than the paper, so that no bright edge shows.
view Cover(...rect) {
  <rect x={-unit - 3} y={-unit - 3} width={paper.width + 6} height={paper.height + 6} .../>
}

view Falloff(lamp: Cell, range: Int) {
  <radialGradient
    id="falloff"
    gradientUnits="userSpaceOnUse"
    gradientTransform={centered_on(lamp)}
    cx="0"
    cy="0"
    r={(range + 1) * unit}
  >
    <stop offset="0.35" stop-color="#000"/>
    <stop offset="1" stop-color="#444"/>
  </radialGradient>
}

view Marker(cell: Cell) {
  <g class="party" data-cell={cell.label()} transform={centered_on(cell)}>
    <circle class="halo" r="28"/>
    <circle class="token" r="19"/>
    <path d="M1 -13c0 7 8 9 8 16a9 9 0 0 1 -18 0q0 -4 3 -7q1 3 3 4q-2 -8 4 -13z"/>
  </g>
}
