// A drag works on a draft of the layout, so that it can be dropped if it's interrupted.
import ../planner
import ../rules/change { Change }
import ../rules/layout { Layout }
import ./history

// A press that moves fewer pixels than this is a click, and changes nothing.
const click_slack = 4.0

data Drag { pointer: Int, from_x: F64, from_y: F64, draft: Layout? = none }

var drag: Drag? = none

pub live draft = @drag?.draft

pub fn grab(event: PointerEvent) {
  if event.button != 0 { return }
  @drag = Drag { pointer: event.id, from_x: event.client_x, from_y: event.client_y }
}

// How many pixels right and up this pointer has dragged, or none if it isn't dragging.
pub fn offset_of(event: PointerEvent) -> (F64, F64)? {
  held = try @drag
  (right, up) = (event.client_x - held.from_x, held.from_y - event.client_y)
  if held.pointer != event.id or (held.draft is none and right.hypot(up) < click_slack) {
    return none
  }

  (right, up)
}

// Shows what letting go would do. Each preview takes the place of the last.
pub fn preview(change: Change) {
  plan = change.applied_to(planner.settled)
  if edit @drag is some(held) { held.draft = plan }
}

pub fn release(event: PointerEvent) {
  if @drag?.pointer == event.id { history.commit(planner.current) }
}

pub fn drop() { @drag = none }
