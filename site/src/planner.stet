// The layout that's being planned, and the edits to it. planner/ has what goes on around those.
import widgets/toasts
import ./planner/dragging
import ./planner/history
import ./planner/selection
import ./planner/store
import ./rules/building { Building }
import ./rules/change { Change }
import ./rules/layout { Layout }
import ./rules/newcomer
import ./wording

// `settled` leaves out a drag that's under way, and `current` includes it.
pub live settled = store.saved
pub live current = dragging.draft else @settled

// Makes a change, as one step that can be undone. Returns false if another tab got in first.
pub fn apply(change: Change) -> ignorable Bool {
  before = copy @settled
  is_saved = history.commit(change.applied_to(before))
  if is_saved and change is :room(room) { warn_of_pushed_piers(before, room) }
  is_saved
}

pub fn add_telescope() {
  scope = newcomer.propose(@settled) else return
  if apply(:telescope(scope)) { selection.select(scope.id) }
}

// This can name eight telescopes, so it stays for longer than other notices do.
pub fn warn_of_pushed_piers(before: Layout, room: Building) {
  warning = wording.pushed_piers(before, room) else return
  toasts.show(warning, kind: :warning, duration: 10s)
}
