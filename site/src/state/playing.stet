// The game master's moves for the party, and the latest news of them.
import ../rules/party { Lamp, Party }
import ../rules/secrets
import ../rules/sheet { Cell }
import ../rules/travel
import ./session

// News is kept with the party that it's about, so that it goes away after an Undo.
var latest: (Party, Text)? = none

pub live news: Text? = if @latest is some((party, text)) and party == session.party {
  text
} else {
  none
}

pub fn drag_to(target: Cell) {
  before = session.before_drag else return
  var next = copy session.current
  travel.walk_toward(edit next.party, next.dungeon, target)
  session.drag_to(next)
  tell(before.party, travel.obstacle(next.party, next.dungeon, target))
}

pub fn step(across: Int, down: Int) {
  place = session.party.place(session.dungeon) else return
  session.begin_drag()
  drag_to(place.moved(across, down))
  session.end_step()
}

// On the game master's map, a tap can also reveal a secret, or bring the party in by other stairs.
pub fn tap(cell: Cell, by_game_master: Bool) {
  (before, tile) = (copy session.party, session.dungeon.at(cell))
  session.change(it => {
    if by_game_master and secrets.is_secret(tile) and not it.party.found.has(cell) {
      return it.party.discover(it.dungeon, cell)
    }

    travel.walk_known_way(edit it.party, it.dungeon, cell)
    if by_game_master and tile == :stairs and it.party.place(it.dungeon) != cell {
      it.party.take_stairs(it.dungeon, cell)
    }
  })

  is_stuck = session.party == before and before.place(session.dungeon) != cell
  tell(before, if is_stuck { "The party knows no way there." } else { none })
}

pub fn search() {
  before = copy session.party
  session.change(it => it.party.search(it.dungeon))
  tell(before, if session.party == before { "The search turns up nothing." } else { none })
}

pub fn set_found(cell: Cell, is_found: Bool) {
  session.change(it => {
    if is_found { it.party.discover(it.dungeon, cell) } else { it.party.hide_again(cell) }
  })
}

pub fn change_lamp(lamp: Lamp) { session.change(it => it.party.change_lamp(it.dungeon, lamp)) }

pub fn start_over() {
  session.change(it => it.party = Party { lamp: it.party.lamp })
}

fn tell(before: Party, ending: Text?) {
  var lines = travel.news(session.dungeon, before, session.party)
  if ending is some(line) { lines.push(line) }
  @latest = if lines.is_empty() { none } else { (session.party, lines.join(" ")) }
}
