// The sheets that come out of the printer.
import ../rules/adventure { Adventure }
import ../rules/drawing { Drawing }
import ../rules/party { Party, feet_per_cell }
import ../rules/problems
import ../rules/room_list { Entry }
import ../rules/survey { Survey }
import ../rules/tiles { Tile }
import ./paper { Paper, RoomNumbers }
import ./symbols { Swatch }

pub view FullPrintout(adventure: Adventure, survey: Survey) {
  live map = drawing.full_map(adventure.dungeon, Party {}, 0)

  <article class="printout">
    <Heading title={adventure.heading()} reader="Game master's map"/>
    <svg viewBox={paper.view_box} role="img" aria-label="The full map">
      <Paper drawing={@map}/>
      <RoomNumbers survey={survey} level={0}/>
    </svg>
    <Legend tiles={@map.legend()}/>
    for index, problem in problems.find(survey) key index { <p class="problem">{problem.text}</p> }
    <ol class="room-list">
      for entry in room_list.entries(adventure, survey) { <RoomEntry entry={entry}/> }
    </ol>
  </article>
}

// This is given only a drawing, so it has no secrets to let slip.
pub view PlayersPrintout(title: Str, map: Drawing) {
  <article class="printout sideways">
    <Heading title={title} reader="Players' map"/>
    <svg viewBox={paper.view_box} role="img" aria-label="The players' map">
      <Paper drawing={map}/>
    </svg>
    <Legend tiles={map.legend()}/>
  </article>
}

view Heading(title: Str, reader: Str) {
  <header>
    <h2>{title}</h2>
    <p>"{reader} · One square is {feet_per_cell} ft"</p>
  </header>
}

view Legend(tiles: List<Tile>) {
  <ul class="legend">
    for tile in tiles key tile.noun() { <li><Swatch tile={tile}/><span>{tile.noun()}</span></li> }
  </ul>
}

view RoomEntry(entry: Entry) {
  <li>
    <h3>"{entry.number}. {entry.name} "<small>{entry.size}</small></h3>
    if not entry.notes.is_blank() { <p class="notes">{entry.notes}</p> }
    <p>{entry.facts}</p>
  </li>
}
