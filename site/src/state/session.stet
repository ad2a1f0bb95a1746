// The adventure that's open. It's saved in the browser at each change, and changes can be undone.
import storage
import extra/undo
import widgets/toasts
import ../rules/adventure { Adventure }
import ../rules/sample
import ../rules/survey { Survey }

live saved = storage.slot("adventure", sample.abbey(), on.outside_change: forget_history())

var history = undo.History<Adventure>.new(max_steps: 200)

// While a drag goes on, this is the adventure from before it. A whole drag is one step to undo.
pub var before_drag: Adventure? = none

// The field that the latest step typed in, if it did.
var typing_in: Text? = none

pub live current = @saved.value
pub live dungeon = @current.dungeon
pub live party = @current.party
pub live can_undo = @history.can_undo()
pub live can_redo = @history.can_redo()

// Surveying takes longer than a frame, so it waits for a stroke to end.
live settled = @before_drag?.dungeon else @dungeon
pub live findings = Survey(@settled)

task warn_if_unreadable {
  run while @saved.is_unreadable

  toasts.show(
    "Your saved dungeon couldn't be read, so this is the sample.",
    kind: :error,
    duration: 0s,
  )
}

pub fn change(make_change: fn(edit Adventure)) {
  end_step()
  var next = copy @current
  make_change(edit next)
  if next == @current { return }
  @history.record(@current)
  @saved.set(next)
}

// A change that's made by typing. All that's typed in one field in a row is one step to undo.
pub fn type_in(field: Str, make_change: fn(edit Adventure)) {
  var next = copy @current
  make_change(edit next)
  if next == @current { return }
  if @typing_in == field { @saved.set(next) } else { change(it => it = copy next) }
  @typing_in = field
}

pub fn begin_drag() {
  end_step()
  @before_drag = @current
}

// This does nothing if something else has ended the drag, such as Undo or another tab.
pub fn drag_to(next: Adventure) {
  if @before_drag is not none { @saved.set(next) }
}

// Ends any drag or typing, so that the next change is a new step.
pub fn end_step() {
  @typing_in = none
  if @before_drag.take() is some(before) and before != @current { @history.record(before) }
}

pub fn cancel_drag() {
  if @before_drag.take() is some(before) { @saved.set(before) }
}

pub fn step_back() {
  end_step()
  var next = copy @current
  if @history.undo(edit next) { @saved.set(next) }
}

pub fn step_forward() {
  end_step()
  var next = copy @current
  if @history.redo(edit next) { @saved.set(next) }
}

// Once another tab has saved, going back would erase its work.
fn forget_history() {
  @history.clear()
  @before_drag = none
  @typing_in = none
}
