// The sections beside the map in play.
import icons { Icon }
import ../rules/party { Lamp, feet_per_cell }
import ../rules/tiles { Lock }
import ../state/playing
import ../state/session
import ./symbols { Swatch }

pub view Lamps() {
  <section>
    <h2>"Light"</h2>
    <div class="lamps" role="group" aria-label="Light">
      for lamp in Lamp.all {
        <button
          class="plain"
          aria-pressed={session.party.lamp == lamp}
          on.click={playing.change_lamp(lamp)}
        >
          "{lamp.label} "<small>"{lamp.range * feet_per_cell} ft"</small>
        </button>
      }
    </div>
  </section>
}

pub view PartyStatus() {
  live carried = Lock.all.filter(lock => session.party.has_key(session.dungeon, lock))

  <section>
    <h2>"The party"</h2>
    <p class="carried">
      if @carried.is_empty() { <span class="muted">"No keys yet."</span> }
      for lock in @carried {
        <span><Swatch tile={:key(lock, :dry)}/><b>"{lock.name} key"</b></span>
      }
    </p>
    <div class="row">
      <button
        disabled={not playing.can_act}
        data-tip="Finds the secrets in the squares around the party"
        on.click={playing.search()}
      >
        <Icon name={icons.search}/>"Search here"
      </button>
      <button
        class="ghost"
        data-tip="Back to the entrance, with nothing seen or found"
        on.click={playing.start_over()}
      >
        <Icon name={icons.rotate_ccw}/>"Start over"
      </button>
    </div>
    if session.party.is_on_stairs(session.dungeon) {
      <button class="primary" disabled={not playing.can_act} on.click={playing.take_stairs()}>
        <Icon name={icons.arrow_down_up}/>"Take the stairs"
      </button>
    }
  </section>
}

pub view RoomHere() {
  cell = playing.place else return

  <section class="here">
    if session.findings.room_at(cell) is some(room) {
      writing = session.current.writing_for(room)
      <h2>
        if writing.name.is_blank() { "Room {room.number}" } else { "{room.number}. {writing.name}" }
      </h2>
      <p>
        if writing.text.is_blank() { "You have no notes for this room." } else { {writing.text} }
      </p>
    } else {
      <h2>"Between rooms"</h2>
    }
  </section>
}

pub view WaysIn() {
  live entrances = session.dungeon.find(:entrance)

  if @entrances.size > 1 {
    <section>
      <h2>"Ways in"</h2>
      <small class="muted">"Press one, or click it on the map, to take the party there."</small>
      for cell in @entrances key session.dungeon.label(cell) {
        <button on.click={playing.choose_way_in(cell)}>
          "The entrance at {session.dungeon.label(cell)}"
        </button>
      }
    </section>
  }
}

pub view Secrets() {
  live cells = session.dungeon.find(:secret_door) + session.dungeon.find_traps()

  <section class="secrets">
    <h2>"Secrets found"</h2>
    <small class="muted">
      if @cells.is_empty() {
        "There are no secret doors or traps."
      } else {
        "Tick one, or click it on the map, to reveal it."
      }
    </small>
    for cell in @cells key session.dungeon.label(cell) {
      is_found = session.party.found.has(cell)
      <label>
        <input
          type="checkbox"
          checked={is_found}
          disabled={is_found and cell == playing.place}
          on.change={playing.set_found(cell, checked)}
        />
        "The {session.dungeon.at(cell).noun()} at {session.dungeon.label(cell)}"
      </label>
    }
  </section>
}
