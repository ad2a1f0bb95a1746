// The rooms' numbers, which go over the game master's maps.
import ../rules/numbers { Place }
import ../rules/outline { unit }
import ../rules/survey { Survey }
import ./symbols { centered_on }

const disc_radius = 17

// A number outside its room has a smaller disc, which leaves space in its square for the point.
const small_disc_radius = 13

pub view RoomNumbers(survey: Survey, level: Int) {
  live shown = survey.rooms.filter(room => room.level == level)
  live places = numbers.places(survey.dungeon, @shown)

  for index, room in @shown {
    Place { cell, target } = @places[index]
    <g
      class="room-number"
      class.unreached={survey.stage_of(room) is none}
      class.outside={target is not none}
      transform={centered_on(cell)}
    >
      if target is some(to) { <path d={pointer_path(to.x - cell.x, to.y - cell.y)}/> }
      <circle r={if target is none { disc_radius } else { small_disc_radius }}/>
      <text>"{room.number}"</text>
    </g>
  }
}

// A point from a number's disc to the edge of its square, and then a line to the side or the corner
// of the square that's this far across and down.
fn pointer_path(across: Int, down: Int) -> Text {
  (x, y) = (across.clamp(-1, 1), down.clamp(-1, 1))
  tip = "{x * unit / 2} {y * unit / 2}"
  end = "{across * unit - x * unit / 2} {down * unit - y * unit / 2}"

  // The point's base is as wide as the disc. On a slant it's measured both across and down, so half
  // as much each way keeps its corners under the disc.
  base = if x == 0 or y == 0 { small_disc_radius } else { small_disc_radius.ceil_div(2) }
  "M{-y * base} {x * base}L{tip}L{end}L{tip}L{y * base} {-x * base}z"
}
