// The steps that Undo and Redo go through. Each change that this tab makes to the layout is one.
import extra/undo
import ../planner
import ../rules/change { Change }
import ../rules/layout { Layout }
import ./dragging
import ./store

var steps = undo.History<Layout>.new()

pub live can_undo = @steps.can_undo()
pub live can_redo = @steps.can_redo()

// Saves a layout, as one step that can be undone. Returns false if another tab got in first.
pub fn commit(take plan: Layout) -> ignorable Bool {
  before = begin_step()
  if plan == before { return true }
  @steps.record(before)
  store.save(plan)
}

pub fn undo_step() {
  var plan = begin_step()
  if @steps.undo(edit plan) { store.save(plan) }
}

pub fn redo_step() {
  before = begin_step()
  var plan = copy before
  if not (@steps.redo(edit plan) and store.save(plan)) { return }

  // Redo warns of any step that does just what moving the walls would, whichever control made it.
  // So it goes by the two layouts. A file or a reset that changes anything else gets no warning,
  // since no wall pushed its piers.
  if plan == Change.room(plan.room).applied_to(before) {
    planner.warn_of_pushed_piers(before, plan.room)
  }
}

pub fn forget() { @steps.clear() }

// Returns the layout to step from. A drag's draft is based on that too, so it can't outlast a step.
fn begin_step() -> Layout {
  dragging.drop()
  store.saved
}
