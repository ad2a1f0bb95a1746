// The sheets that come out of the printer.
import ../rules/adventure { Adventure }
import ../rules/drawing { Drawing }
import ../rules/frames { Frame }
import ../rules/handouts { Handout }
import ../rules/party { Party, feet_per_cell }
import ../rules/problems { Problem }
import ../rules/room_list { Entry }
import ../rules/survey { Survey }
import ../rules/tiles { Tile }
import ./paper { Paper }
import ./room_numbers { RoomNumbers }
import ./symbols { Swatch }

const widest_square_mm = 25

pub view FullPrintout(adventure: Adventure, survey: Survey) {
  live found = problems.find(survey)
  live entries = room_list.entries(adventure, survey)
  live frame = drawing.full_frame(adventure.dungeon)

  for level in 0..adventure.dungeon.level_count() {
    <FullPage
      adventure={adventure}
      survey={survey}
      level={level}
      frame={@frame}
      found={@found.filter(problem => (problem.cell?.level else 0) == level)}
      entries={@entries.filter(entry => entry.level == level)}
    />
  }
}

view FullPage(
  adventure: Adventure,
  survey: Survey,
  level: Int,
  frame: Frame,
  found: List<Problem>,
  entries: List<Entry>,
) {
  live map = drawing.full_map(adventure.dungeon, Party {}, level)
  live needs_heading =
    adventure.dungeon.level_count() > 1 or not adventure.level_name(level).is_blank()

  <article class="printout">
    <Heading
      title={adventure.heading()}
      level={if @needs_heading { adventure.level_heading(level) } else { "" }}
      reader="Game master's map"
    />
    <Figure map={@map} frame={frame} label="The full map">
      <RoomNumbers survey={survey} level={level}/>
    </Figure>
    <Legend tiles={@map.legend()}/>
    for index, problem in found key index { <p class="problem">{problem.text}</p> }
    <ol class="room-list">
      for entry in entries { <RoomEntry entry={entry}/> }
    </ol>
  </article>
}

// This is given only drawings, their names and their frame, so it has no secrets to let slip.
pub view PlayersPrintout(title: Str, handout: Handout) {
  for index, page in handout.pages key index {
    <article class="printout sideways">
      <Heading title={title} level={page.name} reader="Players' map"/>
      <Figure map={page.map} frame={handout.frame} label="The players' map"/>
      <Legend tiles={page.map.legend()}/>
    </article>
  }
}

view Heading(title: Str, level: Str, reader: Str) {
  <header>
    <h2>{title}</h2>
    if not level.is_empty() { <h3 class="level">{level}</h3> }
    <p>"{reader} · One square is {feet_per_cell} ft"</p>
  </header>
}

// A map has the space that the whole sheet would take, whatever its frame. Any children go over it.
view Figure(map: Drawing, frame: Frame, label: Str, children: view()) {
  <div class="figure" style.aspect-ratio="{paper.width} / {paper.height}">
    <svg
      viewBox={paper.view_box(frame)}
      style.max-width="{paper.cells_across(frame) * widest_square_mm}mm"
      role="img"
      aria-label={label}
    >
      <Paper drawing={map} frame={frame}/>
      children()
    </svg>
  </div>
}

view Legend(tiles: List<Tile>) {
  <ul class="legend">
    for tile in tiles key tile.noun() { <li><Swatch tile={tile}/><span>{tile.noun()}</span></li> }
  </ul>
}

view RoomEntry(entry: Entry) {
  <li>
    <h3>"{entry.number}. {entry.name} "<small>{entry.size}</small></h3>
    if not entry.notes.is_blank() { <p class="notes">{entry.notes}</p> }
    <p>{entry.facts}</p>
  </li>
}
