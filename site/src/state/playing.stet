// The game master's moves for the party, and the latest news of them.
import ../rules/dungeon { Dungeon }
import ../rules/moves
import ../rules/party { Lamp, Party }
import ../rules/sheet { Cell }
import ../rules/travel
import ./screens
import ./session

pub live place = session.party.place(session.dungeon)
pub live party_level = session.party.level(session.dungeon)

// The level that Play shows. Only the game master can look away from the party's.
pub live level = if screens.shows_secrets { session.level } else { @party_level }
pub live can_act = @place?.level == @level

// News is kept with the party that it's about, so that it goes away after an Undo. It's shown only
// with its level, so that the players don't hear of a secret that's revealed on another.
data News { party: Party, level: Int, text: Text }

var latest: News? = none

// How many times a key has been pressed to move the party.
pub var steps_tried = 0

pub live news: Text? = if @latest is some(it) and it.party == session.party and it.level == @level {
  it.text
} else {
  none
}

pub fn drag_to(target: Cell) {
  before = session.before_drag else return
  var next = copy session.current
  remark = moves.drag(edit next.party, next.dungeon, target)
  session.drag_to(next)
  tell(before.party, target.level, remark)
}

pub fn step(across: Int, down: Int) {
  if not @can_act { return }
  from = @place else return
  @steps_tried += 1
  session.begin_drag(from.level)
  drag_to(from.moved(across, down))
  session.end_step()
}

pub fn tap(cell: Cell, by_game_master: Bool) {
  if by_game_master {
    make_move(cell.level, (party, dungeon) => moves.masters_tap(edit party, dungeon, cell))
  } else {
    make_move(cell.level, (party, dungeon) => moves.tap(edit party, dungeon, cell))
  }
}

// Pressing the entrance that the party is on leaves even the news as it is.
pub fn choose_way_in(entrance: Cell) {
  var after = copy session.party
  if after.come_in(session.dungeon, entrance) { keep_move(entrance.level, after, remark: none) }
}

pub fn search() {
  if @can_act { make_move(@level, moves.search) }
}

pub fn take_stairs() {
  if @can_act { make_move(@level, moves.take_stairs) }
}

pub fn set_found(cell: Cell, is_found: Bool) {
  session.change(cell.level, it => {
    if is_found {
      it.party.discover(it.dungeon, cell)
    } else {
      it.party.reset_cell(it.dungeon, cell)
    }
  })
}

pub fn change_lamp(lamp: Lamp) {
  session.change(none, it => it.party.change_lamp(it.dungeon, lamp))
}

pub fn start_over() {
  session.change(none, it => it.party = Party { lamp: it.party.lamp })
}

fn make_move(on_level: Int, move: fn(edit Party, Dungeon) -> Text?) {
  var after = copy session.party
  remark = move(edit after, session.dungeon)
  keep_move(on_level, after, remark)
}

fn keep_move(on_level: Int, after: Party, remark: Text?) {
  before = copy session.party
  session.change(on_level, it => it.party = copy after)
  tell(before, on_level, remark)
}

fn tell(before: Party, on_level: Int, ending: Text?) {
  var lines = travel.news(session.dungeon, before, session.party)
  if ending is some(line) { lines.push(line) }
  @latest = if lines.is_empty() {
    none
  } else {
    News { party: session.party, level: on_level, text: lines.join(" ") }
  }
}
