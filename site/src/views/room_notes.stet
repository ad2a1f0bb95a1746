// The list of rooms. The one that's chosen opens, for its name and notes.
import ../rules/room_list { Entry }
import ../rules/rooms { Room }
import ../state/levels
import ../state/session

pub view RoomNotes(chosen: Room?, on.choose: Int?) {
  live entries = room_list.entries(session.current, session.findings)

  <section>
    <h2>"Rooms"</h2>
    if @entries.is_empty() {
      <p class="muted">
        "Drag out some floor, at least two squares each way, and it becomes room 1."
      </p>
    }
    for level in 0..levels.count {
      own = @entries.filter(entry => entry.level == level)
      if own.is_empty() { continue }
      if levels.count > 1 { <h3>{session.current.level_heading(level)}</h3> }
      <RoomList entries={own} chosen={chosen} on.choose={on.choose(value)}/>
    }
  </section>
}

view RoomList(entries: List<Entry>, chosen: Room?, on.choose: Int?) {
  <ol class="rooms">
    for entry in entries {
      is_open = chosen?.number == entry.number
      <li class.open={is_open}>
        <button
          class="plain"
          aria-label="Notes for room {entry.number}"
          aria-expanded={is_open}
          on.click={on.choose(if is_open { none } else { entry.number })}
        >
          <Summary entry={entry}/>
        </button>
        if is_open and chosen is some(room) { <NoteFields room={room}/> }
      </li>
    }
  </ol>
}

view Summary(entry: Entry) {
  <b class="number-chip">"{entry.number}"</b>
  <strong>{entry.name}</strong>
  <small class="size">{entry.size}</small>
  <small class="facts">{entry.facts}</small>
}

view NoteFields(room: Room) {
  live writing = session.current.writing_for(room)

  fn write(name: Str, text: Str) {
    session.type_in("room {room.number}", room.level, it => it.write_note(room, name, text))
  }

  task come_into_view { Window.scroll_into_view("note-fields") }

  <div id="note-fields" class="fields">
    <input
      aria-label="Room name"
      placeholder="Give it a name"
      value={@writing.name}
      on.input={write(value, @writing.text)}
    />
    <textarea
      aria-label="Room notes"
      placeholder="What happens here?"
      value={@writing.text}
      on.input={write(@writing.name, value)}
    ></textarea>
  </div>
}
