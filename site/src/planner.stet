// The layout that's being planned. Other files can change it only through the functions here.
import json
import storage
import extra/undo
import widgets/dialog
import widgets/toasts
import ./example
import ./planner/dragging
import ./planner/selection
import ./rules/building { Building }
import ./rules/change { Change }
import ./rules/layout { Layout }
import ./rules/newcomer
import ./wording

const storage_key = "layout"

live store = storage.slot(storage_key, example.high_valley(), on.outside_change: follow_other_tab())
var history = undo.History<Layout>.new()
var is_asking = false

pub live can_undo = @history.can_undo()
pub live can_redo = @history.can_redo()
pub live is_store_unreadable = @store.is_unreadable

// `settled` leaves out a drag that's under way, and `current` includes it.
pub live settled = @store.value
pub live current = dragging.draft else @settled

// Saves a layout, as one step that can be undone. Returns false if another tab got in first.
pub fn commit(take plan: Layout) -> ignorable Bool {
  dragging.drop()
  if plan == @settled { return true }
  @history.record(@settled)
  save(plan)
}

// Puts a whole other layout in the place of this one, but asks first if that would lose any work.
pub action offer_layout(plan: Layout, question: Text, notice: Text) {
  queue if running

  if example.would_lose_work(@settled, plan) {
    asked_about = Storage.get(:local, storage_key)
    @is_asking = true
    agreed = await dialog.confirm(
      question,
      detail: "The present layout will be replaced. Save keeps a copy of it, so cancel and press that first if you want one.",
      accept: "Replace",
      is_destructive: true,
    )

    // A tab that was frozen may not have heard of a change yet. This tab may have saved too, since
    // a field hands over its entry when the question takes the focus.
    newest = Storage.get(:local, storage_key)
    if agreed and newest != asked_about and newest != json.encode(@settled) {
      @store.read_again()
      return follow_other_tab()
    }

    @is_asking = false
    if not agreed { return }
  }

  replace_layout(plan, notice)
}

fn replace_layout(plan: Layout, notice: Str) {
  if commit(plan) { toasts.show(notice) }
}

pub fn undo_change() {
  dragging.drop()
  var plan = copy @settled
  if @history.undo(edit plan) { save(plan) }
}

pub fn redo_change() {
  dragging.drop()
  before = copy @settled
  var plan = copy before
  if @history.redo(edit plan) and save(plan) and plan == Change.room(plan.room).applied_to(before) {
    warn_of_pushed_piers(before, plan.room)
  }
}

// A tab that was frozen hasn't heard what others saved meanwhile, and mustn't write over that.
fn save(plan: Layout) -> ignorable Bool {
  seen = copy @settled
  is_saved = @store.change(newest => {
    // Storage that's been wiped reads as the example, which is nobody's work.
    if newest != seen and newest != example.high_valley() { return false }
    newest = plan
    true
  })

  if not is_saved {
    follow_other_tab()
    toasts.show(
      "Another tab has changed the layout, and this is its version. Try again.",
      kind: :warning,
    )
  }

  is_saved
}

// Finishing a drag, undoing a step or saying yes would now erase what the other tab did.
fn follow_other_tab() {
  dragging.drop()
  @history.clear()
  if @is_asking {
    @is_asking = false

    // The person is likely to be in the other tab, so this stays until it's dismissed.
    toasts.show(
      "Another tab changed the layout while you were being asked, so nothing was replaced.",
      kind: :warning,
      duration: 0s,
    )
    offer_layout.stop()
  }
}

// Makes a change, as one step that can be undone. Returns false if another tab got in first.
pub fn apply(change: Change) -> ignorable Bool {
  before = copy @settled
  is_saved = commit(change.applied_to(before))
  if is_saved and change is :room(room) { warn_of_pushed_piers(before, room) }
  is_saved
}

pub fn add_telescope() {
  scope = newcomer.propose(@settled) else return
  if apply(:telescope(scope)) { selection.select(scope.id) }
}

// This can name eight telescopes, so it stays for longer than other notices do.
fn warn_of_pushed_piers(before: Layout, room: Building) {
  warning = wording.pushed_piers(before, room) else return
  toasts.show(warning, kind: :warning, duration: 10s)
}
