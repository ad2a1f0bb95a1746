// The adventure that's open. It's saved in the browser at each change, and changes can be undone.
import storage
import extra/undo
import widgets/toasts
import ../rules/adventure { Adventure }
import ../rules/sample
import ../rules/survey { Survey }

live saved = storage.slot("adventure", sample.abbey(), on.outside_change: forget_history())

// An adventure, and the level that was changed to make it, if there was one.
data Version { adventure: Adventure, changed_level: Int? }

var history = undo.History<Version>.new(max_steps: 200)
var changed_level: Int? = none

// While a drag goes on, this is the adventure from before it. A whole drag is one step to undo.
pub var before_drag: Adventure? = none
var drag_level = 0

// The field that the latest step typed in, if it did.
var typing_in: Text? = none

pub live current = @saved.value
pub live dungeon = @current.dungeon
pub live party = @current.party
pub live can_undo = @history.can_undo()
pub live can_redo = @history.can_redo()

// The level that the game master is looking at. The one that was chosen may have been removed.
var chosen_level = @party.level(@dungeon)
pub live level = min(@chosen_level, @dungeon.level_count() - 1)

// Surveying takes longer than a frame, so it waits for a stroke to end.
live settled = @before_drag?.dungeon else @dungeon
pub live findings = Survey(@settled)

task warn_if_unreadable {
  run while @saved.is_unreadable

  toasts.show(
    "Your saved dungeon couldn't be read, so this is the sample.",
    kind: :error,
    duration: 0s,
  )
}

pub fn show_level(next: Int) {
  end_step()
  @chosen_level = next
}

// `on_level` is the level for Undo to show.
pub fn change(on_level: Int?, make_change: fn(edit Adventure)) {
  end_step()
  var next = copy @current
  make_change(edit next)
  if next == @current { return }
  record(@current, on_level)
  @saved.set(next)
}

fn record(before: Adventure, on_level: Int?) {
  @history.record(Version { adventure: before, changed_level: @changed_level })
  @changed_level = on_level
}

// A change that's made by typing. All that's typed in one field in a row is one step to undo.
pub fn type_in(field: Str, on_level: Int?, make_change: fn(edit Adventure)) {
  var next = copy @current
  make_change(edit next)
  if next == @current { return }
  if @typing_in == field { @saved.set(next) } else { change(on_level, it => it = copy next) }
  @typing_in = field
}

pub fn begin_drag(on_level: Int) {
  end_step()
  @before_drag = @current
  @drag_level = on_level
}

// This does nothing if something else has ended the drag, such as Undo or another tab.
pub fn drag_to(next: Adventure) {
  if @before_drag is not none { @saved.set(next) }
}

// Ends any drag or typing, so that the next change is a new step.
pub fn end_step() {
  @typing_in = none
  if @before_drag.take() is some(before) and before != @current { record(before, @drag_level) }
}

pub fn cancel_drag() {
  if @before_drag.take() is some(before) { @saved.set(before) }
}

pub fn step_back() {
  end_step()
  var next = Version { adventure: @current, changed_level: @changed_level }
  if @history.undo(edit next) { restore(next, @changed_level) }
}

pub fn step_forward() {
  end_step()
  var next = Version { adventure: @current, changed_level: @changed_level }
  if @history.redo(edit next) { restore(next, next.changed_level) }
}

fn restore(version: Version, to_show: Int?) {
  if to_show is some(shown) { @chosen_level = shown }
  @changed_level = version.changed_level
  @saved.set(version.adventure)
}

// Once another tab has saved, going back would erase its work.
fn forget_history() {
  @history.clear()
  @before_drag = none
  @typing_in = none
}
