// What the drawings that can be dragged have in common.
import ../planner
import ../planner/dragging
import ../planner/selection
import ../rules/telescope { Id, Telescope }

pub const width = 640.0

// Dragged lengths snap to this many centimeters, and an arrow key moves by as much.
const snap_step = 5

// How far a drag has gone, in the drawing's own units.
pub data Offset { right: F64, up: F64 }

// A piece inside this calls `dragging.grab` when it's pressed, and `on.drag_by` then follows it.
pub view Drawing(height: F64, children: view(), on.drag_by: Offset, ...svg) {
  fn follow(event: PointerEvent) {
    (right, up) = dragging.offset_of(event) else return
    units_per_pixel = width / event.width
    on.drag_by(Offset { right: right * units_per_pixel, up: up * units_per_pixel })
  }

  <svg
    class="drawing"
    viewBox="0 0 {width} {height}"
    role="group"
    on.pointermove={follow(event)}
    ...
  >
    children()
  </svg>
}

// The telescopes in the order to draw them. The selected one is on top, so that it gets a press
// where several overlap.
pub fn stacked(selected: Id?) -> List<Telescope> {
  planner.current.telescopes.sorted_by(scope => selected == scope.id)
}

// How far an arrow key moves a piece, in centimeters.
pub data Nudge { right: Int, up: Int }

// One telescope in a drawing. Its empty handler for moves makes it keep hold of the pointer. The
// focus alone doesn't select it, since Tab has to pass every piece to get to the sky chart.
pub view Piece(
  scope: Telescope,
  is_selected: Bool,
  is_flagged: Bool,
  children: view(),
  on.nudge: Nudge,
  ...g,
) {
  fn press(event: KeyEvent) {
    if take_arrow(event) is some((right, up)) {
      selection.select(scope.id)
      on.nudge(Nudge { right: right * nudge_size(event), up: up * nudge_size(event) })
    } else if event.key is "Enter" | " " {
      event.prevent_default()
      selection.select(scope.id)
    }
  }

  <g
    class="piece scope-{scope.id}"
    class.selected={is_selected}
    class.flagged={is_flagged}
    role="button"
    tabindex="0"
    on.keydown={press(event)}
    on.pointerdown={
      await selection.select_by_press(scope.id)
      dragging.grab(event)
    }
    on.pointermove={}
    ...
  >
    children()
  </g>
}

// Moves a length by a whole number of steps, so that a drag along one axis leaves the other alone.
pub fn dragged(start: Int, centimeters: F64) -> Int {
  start + (centimeters / F64(snap_step)).round().to_int_clamped(-10_000, 10_000) * snap_step
}

// The direction of an arrow key, as steps right and up. The page doesn't scroll for that key.
pub fn take_arrow(event: KeyEvent) -> (Int, Int)? {
  if event.alt or event.ctrl or event.meta { return none }
  arrow = match event.key {
    "ArrowLeft" => (-1, 0)
    "ArrowRight" => (1, 0)
    "ArrowUp" => (0, 1)
    "ArrowDown" => (0, -1)
    else => return none
  }

  event.prevent_default()
  arrow
}

fn nudge_size(event: KeyEvent) -> Int {
  if event.shift { 1 } else { snap_step }
}
