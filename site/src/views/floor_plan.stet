// The room from above, with north at the top.
import ../planner
import ../planner/dragging
import ../planner/selection
import ../rolling
import ../rules/building { Building }
import ../rules/coordinates { on_rails, vector_to }
import ../rules/layout { placed_at }
import ../rules/rays { Vector }
import ../rules/solids { Block }
import ../rules/telescope { Id, Telescope }
import ../wording { meters, spoken_meters }
import ./drawing { Drawing, Nudge, Offset, Piece, width }

const height = 370.0
const margin = 34.0

// Maps centimeters on the floor to the drawing's units.
data Frame { left: F64, bottom: F64, scale: F64 }

fn Frame.around(room: Building) -> Frame {
  (across, down) = (F64(room.length), F64(room.width))
  scale = min((width - 2.0 * margin) / across, (height - 2.0 * margin) / down)
  Frame { left: (width - across * scale) / 2.0, bottom: (height + down * scale) / 2.0, scale }
}

fn Frame.x(self, east: F64) -> F64 { (@left + east * @scale).round_to(1) }
fn Frame.y(self, north: F64) -> F64 { (@bottom - north * @scale).round_to(1) }

fn Frame.rectangle(self, from: Vector, to: Vector) -> Text {
  "M{@x(from.x)} {@y(from.y)}H{@x(to.x)}V{@y(to.y)}H{@x(from.x)}Z"
}

fn Frame.footprint(self, block: Block) -> Text {
  @rectangle(vector_to(block.low), vector_to(block.high))
}

live room = planner.current.room
live frame = Frame.around(@room)

fn drag_pier(offset: Offset) {
  scope = selection.settled else return
  x = drawing.dragged(scope.x, offset.right / @frame.scale)
  y = drawing.dragged(scope.y, offset.up / @frame.scale)
  dragging.preview(:telescope(placed_at(scope, x, y, @room)))
}

fn nudge_pier(scope: Telescope, nudge: Nudge) {
  planner.apply(:telescope(placed_at(scope, scope.x + nudge.right, scope.y + nudge.up, @room)))
}

// `roof_shift` is how far the roof has rolled from being shut.
pub view FloorDrawing(roof_shift: F64, selected: Id?) {
  <Drawing
    class="floor-plan"
    height={height}
    aria-label="The floor from above"
    on.drag_by={drag_pier(value)}
  >
    <Room/>
    <Roof shift={roof_shift}/>
    for scope in drawing.stacked(selected) {
      <Pier scope={scope} is_selected={selected == scope.id}/>
    }
  </Drawing>
}

pub view FloorPlan() {
  <p class="hint">
    "Drag a pier, or click it and use the arrow keys. Each circle is the space that a telescope sweeps. "
    "Two circles can cross safely if their tubes swing at different heights."
  </p>
  <FloorDrawing roof_shift={rolling.shift} selected={selection.current?.id}/>
}

view Room() {
  (west, east) = (@frame.x(0.0), @frame.x(F64(@room.length)))
  (south, north) = (@frame.y(0.0), @frame.y(F64(@room.width)))

  <path class="room" d="M{west} {south}H{east}V{north}H{west}Z"/>
  for x in 100..@room.length by 100 { <path class="grid" d="M{@frame.x(F64(x))} {south}V{north}"/> }
  for y in 100..@room.width by 100 { <path class="grid" d="M{west} {@frame.y(F64(y))}H{east}"/> }
  <text x={width / 2.0} y={north - 18.0}>"↑ North"</text>
  <text class="size" x={width / 2.0} y={south + 20.0}>{meters(@room.length)}</text>
  <text class="size" transform="translate({west - 20.0} {height / 2.0}) rotate(-90)">
    {meters(@room.width)}
  </text>
}

view Roof(shift: F64) {
  span = F64(@room.span())
  peak = on_rails(@room, shift + F64(@room.run()), span / 2.0, 0.0)

  <path class="roof" d={@frame.rectangle(on_rails(@room, shift, 0.0, 0.0), peak)}/>
  <path class="roof" d={@frame.rectangle(on_rails(@room, shift, span, 0.0), peak)}/>
}

view Pier(scope: Telescope, is_selected: Bool) {
  (x, y) = (@frame.x(F64(scope.x)), @frame.y(F64(scope.y)))
  radius = (F64(scope.reach()) * @frame.scale).round_to(1)

  <Piece
    scope={scope}
    is_selected={is_selected}
    is_flagged={planner.current.collides(scope)}
    aria-label="{wording.label(scope, planner.current)}, {spoken_meters(scope.x)} east and {spoken_meters(scope.y)} north"
    on.nudge={nudge_pier(scope, value)}
  >
    <circle class="swept" cx={x} cy={y} r={radius}/>
    for (part, box) in scope.parked_parts() key part {
      <path class={part.name} d={@frame.footprint(box)}/>
    }
    <text class="letter" x={x} y={y}>{scope.letter()}</text>
    <text class="name" x={x} y={y + radius + 11.0}>{scope.name}</text>
  </Piece>
}
