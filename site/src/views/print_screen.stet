// Shows one printout at a time, so that the full map never comes out along with a handout.
import icons { Icon }
import ../rules/handouts { Handout }
import ../state/screens
import ../state/session
import ./printouts { FullPrintout, PlayersPrintout }

table Choice | label: Str            | detail: Str {
  full       | "Full map"            | "Everything, with the room list and your notes."
  floor_plan | "Players' floor plan" | "The whole layout, without keys, treasure or undiscovered secrets. A secret room or level is left out, unless it has an entrance of its own."
  explored   | "Players' map so far" | "Only what the party has seen in Play."
}

pub view PrintScreen() {
  // If Play has been turned to the players, they may be watching.
  var choice = if screens.shows_secrets { Choice.full } else { Choice.explored }
  live handout: Handout? = match @choice {
    :full => none
    :floor_plan => handouts.floor_plan(session.current)
    :explored => handouts.map_so_far(session.current)
  }

  // A handout counts just its own pages, so that the button gives no secret level away.
  live shown_levels = @handout?.pages.size else session.dungeon.level_count()

  <div class="screen">
    <div class="preview"><Printout handout={@handout}/></div>
    <aside class="panel">
      <section role="radiogroup" aria-label="What to print">
        <h2>"What to print"</h2>
        for option in Choice.all {
          <label>
            <input
              type="radio"
              name="printout"
              aria-label={option.label}
              checked={@choice == option}
              on.change={@choice = option}
            />
            <span><b>{option.label}</b><small>{option.detail}</small></span>
          </label>
        }
      </section>
      if @choice != :full and not session.dungeon.has_entrance() {
        <p class="alert warning">"A players' map starts from an entrance, and there's none yet."</p>
      }
      <button class="primary" on.click={Window.print()}>
        <Icon name={icons.printer}/>
        if @shown_levels > 1 { "Print these sheets" } else { "Print this sheet" }
      </button>
    </aside>
  </div>
}

view Printout(handout: Handout?) {
  if handout is some(chosen) {
    <PlayersPrintout title={session.current.heading()} handout={chosen}/>
  } else {
    <FullPrintout adventure={session.current} survey={session.findings}/>
  }
}
