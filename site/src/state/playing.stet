// The game master's moves for the party, and the latest news of them.
import ../rules/dungeon { Dungeon }
import ../rules/moves
import ../rules/party { Lamp, Party }
import ../rules/sheet { Cell }
import ../rules/travel
import ./session

// News is kept with the party that it's about, so that it goes away after an Undo.
var latest: (Party, Text)? = none

// How many times a key has been pressed to move the party.
pub var steps_tried = 0

pub live news: Text? = if @latest is some((party, text)) and party == session.party {
  text
} else {
  none
}

pub fn drag_to(target: Cell) {
  before = session.before_drag else return
  var next = copy session.current
  remark = moves.drag(edit next.party, next.dungeon, target)
  session.drag_to(next)
  tell(before.party, remark)
}

pub fn step(across: Int, down: Int) {
  place = session.party.place(session.dungeon) else return
  @steps_tried += 1
  session.begin_drag(place.level)
  drag_to(place.moved(across, down))
  session.end_step()
}

pub fn tap(cell: Cell, by_game_master: Bool) {
  if by_game_master {
    make_move((party, dungeon) => moves.masters_tap(edit party, dungeon, cell))
  } else {
    make_move((party, dungeon) => moves.tap(edit party, dungeon, cell))
  }
}

pub fn search() { make_move(moves.search) }

pub fn set_found(cell: Cell, is_found: Bool) {
  session.change(cell.level, it => {
    if is_found {
      it.party.discover(it.dungeon, cell)
    } else {
      it.party.reset_cell(it.dungeon, cell)
    }
  })
}

pub fn change_lamp(lamp: Lamp) {
  session.change(none, it => it.party.change_lamp(it.dungeon, lamp))
}

pub fn start_over() {
  session.change(none, it => it.party = Party { lamp: it.party.lamp })
}

fn make_move(move: fn(edit Party, Dungeon) -> Text?) {
  before = copy session.party
  var after = copy before
  remark = move(edit after, session.dungeon)
  session.change(after.level(session.dungeon), it => it.party = copy after)
  tell(before, remark)
}

fn tell(before: Party, ending: Text?) {
  var lines = travel.news(session.dungeon, before, session.party)
  if ending is some(line) { lines.push(line) }
  @latest = if lines.is_empty() { none } else { (session.party, lines.join(" ")) }
}
