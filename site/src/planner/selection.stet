// The telescope that's selected. If the chosen one isn't in the layout, that's the first.
import browser
import ../planner
import ../rules/layout { Layout }
import ../rules/telescope { Id, Telescope }
import ./dragging

var chosen_id: Id = 0

// As with the layout, `settled` leaves out a drag that's under way, and `current` includes it.
pub live settled = chosen_in(planner.settled)
pub live current = chosen_in(planner.current)

fn chosen_in(plan: Layout) -> Telescope? { plan.find(@chosen_id) else plan.telescopes.first() }

pub fn select(id: Id) {
  // A drag moves the selected telescope, so it mustn't outlast the selection.
  if id != @chosen_id { dragging.drop() }
  @chosen_id = id
}

// A finger's press leaves the focus in a field, and selecting another telescope removes that field
// with whatever was typed in it. So the field is made to hand over its entry first.
pub fn select_by_press(id: Id) {
  if document.active_element?.as<HTMLElement>() is some(field) { field.blur() }
  await next_draw()
  select(id)
}
