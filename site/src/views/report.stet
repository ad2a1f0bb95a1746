// Whether the dungeon works: its problems, and the order in which its rooms open up.
import icons { Icon }
import ../rules/problems
import ../rules/sheet { Cell }
import ../rules/survey { Survey }
import ./symbols { Swatch }

pub view Report(survey: Survey, on.show: Cell) {
  live found = problems.find(survey)

  <section class="report">
    <h2>"Keys and doors"</h2>
    <div class="problems" role="status">
      if @found.is_empty() {
        <p class="verdict fine">
          <Icon name={icons.circle_check}/>"Every room and key can be reached."
        </p>
      }
      for index, problem in @found key index {
        <button
          class="plain verdict is-{problem.severity.name}"
          on.click={if problem.cell is some(cell) { on.show(cell) }}
        >
          <Icon name={if problem.severity == :error { icons.circle_x } else { icons.info }}/>
          {problem.text}
        </button>
      }
    </div>
    if survey.dungeon.has_entrance() { <Stages survey={survey}/> }
  </section>
}

view Stages(survey: Survey) {
  <ol class="stages">
    for index, stage in survey.stages() key index {
      <li>
        if stage.lock is some(lock) {
          <Swatch tile={:key(lock, :dry)}/>
          <p><span>"With the {lock.name} key "</span><Numbers rooms={stage.rooms}/></p>
        } else {
          <Swatch tile={:entrance}/>
          <p><span>"From the entrance "</span><Numbers rooms={stage.rooms}/></p>
        }
      </li>
    }
  </ol>
}

view Numbers(rooms: List<Int>) {
  if rooms.is_empty() { <small class="muted">"no rooms"</small> }
  for number in rooms { <b class="number-chip">"{number}"</b> }
}
