// The layout that's being planned. Other files can change it only through the functions here.
import browser
import json
import storage
import extra/undo
import widgets/dialog
import widgets/toasts
import ./example
import ./rules/building { Building }
import ./rules/change { Change }
import ./rules/layout { Layout }
import ./rules/newcomer
import ./rules/telescope { Id }
import ./wording

const storage_key = "layout"

// A press that moves fewer pixels than this is a click, and changes nothing.
const click_slack = 4.0

// A drag works on a draft, so that it can be dropped if it's interrupted.
data Drag { pointer: Int, from_x: F64, from_y: F64, draft: Layout? = none }

live store = storage.slot(storage_key, example.high_valley(), on.outside_change: follow_other_tab())
var history = undo.History<Layout>.new()
var drag: Drag? = none
var is_asking = false

pub live can_undo = @history.can_undo()
pub live can_redo = @history.can_redo()
pub live is_store_unreadable = @store.is_unreadable

// `settled` leaves out a drag that's under way, and `current` includes it.
pub live settled = @store.value
pub live current = @drag?.draft else @settled

var chosen_id: Id = 0
pub live selected = @current.find(@chosen_id) else @current.telescopes.first()
pub live settled_selection = @settled.find(@chosen_id) else @settled.telescopes.first()

pub fn select(id: Id) {
  // A drag moves the selected telescope, so it mustn't outlast the selection.
  if id != @chosen_id { @drag = none }
  @chosen_id = id
}

// A finger's press leaves the focus in a field, and selecting another telescope removes that field
// with whatever was typed in it. So the field is made to hand over its entry first.
pub fn select_by_press(id: Id) {
  if document.active_element?.as<HTMLElement>() is some(field) { field.blur() }
  await next_draw()
  select(id)
}

// Saves a layout, as one step that can be undone. Returns false if another tab got in first.
fn commit(take plan: Layout) -> ignorable Bool {
  @drag = none
  if plan == @settled { return true }
  @history.record(@settled)
  save(plan)
}

// Puts a whole other layout in the place of this one, but asks first if that would lose any work.
pub action offer_layout(plan: Layout, question: Text, notice: Text) {
  queue if running

  if example.would_lose_work(@settled, plan) {
    asked_about = Storage.get(:local, storage_key)
    @is_asking = true
    agreed = await dialog.confirm(
      question,
      detail: "The present layout will be replaced. Save keeps a copy of it, so cancel and press that first if you want one.",
      accept: "Replace",
      is_destructive: true,
    )

    // A tab that was frozen may not have heard of a change yet. This tab may have saved too, since
    // a field hands over its entry when the question takes the focus.
    newest = Storage.get(:local, storage_key)
    if agreed and newest != asked_about and newest != json.encode(@settled) {
      @store.read_again()
      return follow_other_tab()
    }

    @is_asking = false
    if not agreed { return }
  }

  replace_layout(plan, notice)
}

fn replace_layout(plan: Layout, notice: Str) {
  if commit(plan) { toasts.show(notice) }
}

pub fn undo_change() {
  @drag = none
  var plan = copy @settled
  if @history.undo(edit plan) { save(plan) }
}

pub fn redo_change() {
  @drag = none
  before = copy @settled
  var plan = copy before
  if @history.redo(edit plan) and save(plan) and plan == Change.room(plan.room).applied_to(before) {
    warn_of_pushed_piers(before, plan.room)
  }
}

// A tab that was frozen hasn't heard what others saved meanwhile, and mustn't write over that.
fn save(plan: Layout) -> ignorable Bool {
  seen = copy @settled
  is_saved = @store.change(newest => {
    // Storage that's been wiped reads as the example, which is nobody's work.
    if newest != seen and newest != example.high_valley() { return false }
    newest = plan
    true
  })

  if not is_saved {
    follow_other_tab()
    toasts.show(
      "Another tab has changed the layout, and this is its version. Try again.",
      kind: :warning,
    )
  }

  is_saved
}

// Finishing a drag, undoing a step or saying yes would now erase what the other tab did.
fn follow_other_tab() {
  @drag = none
  @history.clear()
  if @is_asking {
    @is_asking = false

    // The person is likely to be in the other tab, so this stays until it's dismissed.
    toasts.show(
      "Another tab changed the layout while you were being asked, so nothing was replaced.",
      kind: :warning,
      duration: 0s,
    )
    offer_layout.stop()
  }
}

// Makes a change, as one step that can be undone. Returns false if another tab got in first.
pub fn apply(change: Change) -> ignorable Bool {
  before = copy @settled
  is_saved = commit(change.applied_to(before))
  if is_saved and change is :room(room) { warn_of_pushed_piers(before, room) }
  is_saved
}

pub fn add_telescope() {
  scope = newcomer.propose(@settled) else return
  if apply(:telescope(scope)) { select(scope.id) }
}

// This can name eight telescopes, so it stays for longer than other notices do.
fn warn_of_pushed_piers(before: Layout, room: Building) {
  warning = wording.pushed_piers(before, room) else return
  toasts.show(warning, kind: :warning, duration: 10s)
}

pub fn grab(event: PointerEvent) {
  if event.button != 0 { return }
  @drag = Drag { pointer: event.id, from_x: event.client_x, from_y: event.client_y }
}

// How many pixels right and up this pointer has dragged, or none if it isn't dragging.
pub fn dragged_by(event: PointerEvent) -> (F64, F64)? {
  held = try @drag
  (right, up) = (event.client_x - held.from_x, held.from_y - event.client_y)
  if held.pointer != event.id or (held.draft is none and right.hypot(up) < click_slack) {
    return none
  }

  (right, up)
}

pub fn preview(change: Change) {
  plan = change.applied_to(@settled)
  if edit @drag is some(held) { held.draft = plan }
}

pub fn release(event: PointerEvent) {
  if @drag?.pointer == event.id { commit(@current) }
}

pub fn cancel_drag() { @drag = none }
