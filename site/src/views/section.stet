// The building from one end, with each telescope parked under the shape that the roof sweeps.
import ../planner
import ../planner/dragging
import ../planner/selection
import ../rules/layout { Layout }
import ../rules/roof
import ../rules/solids { Block }
import ../rules/telescope { Telescope, highest_pier, lowest_pier }
import ../wording { meters, spoken_meters }
import ./drawing { Drawing, Offset, Piece, width }

const height = 215.0
const floor_y = 208.0
const side_margin = 120.0

live room = planner.current.room

// This goes by the settled layout, so that the picture holds still during a drag.
live scale = scale_to_fit(planner.settled)

fn scale_to_fit(plan: Layout) -> F64 {
  peak: Int = plan.room.wall_height + plan.room.peak_rise
  tallest = plan.telescopes.map(scope => scope.parked().high.z).max() else 0
  min(
    (width - 2.0 * side_margin) / F64(plan.room.span()),
    (floor_y - 8.0) / F64(max(peak, tallest)),
  )
}

fn x_of(across: Int) -> F64 {
  (width / 2.0 + (F64(across) - F64(@room.span()) / 2.0) * @scale).round_to(1)
}

fn y_of(up: Int) -> F64 { (floor_y - F64(up) * @scale).round_to(1) }

fn outline(block: Block) -> Text {
  (left, right) = roof.edges_across(@room, block)
  "M{x_of(left)} {y_of(block.low.z)}H{x_of(right)}V{y_of(block.high.z)}H{x_of(left)}Z"
}

fn raised_to(scope: Telescope, pier_height: Int) -> Telescope {
  Telescope { ..scope, pier_height: pier_height.clamp(lowest_pier, highest_pier) }
}

fn drag_pier(offset: Offset) {
  scope = selection.settled else return
  pier_height = drawing.dragged(scope.pier_height, offset.up / @scale)
  dragging.preview(:telescope(raised_to(scope, pier_height)))
}

pub view Section() {
  <Drawing
    class="section"
    height={height}
    aria-label="The building from one end"
    on.drag_by={drag_pier(value)}
  >
    <Shell/>
    for scope in drawing.stacked(selection.current?.id) { <Parked scope={scope}/> }
  </Drawing>
}

view Shell() {
  (left, right, eaves) = (x_of(0), x_of(@room.span()), y_of(@room.wall_height))
  peak = y_of(@room.wall_height + @room.peak_rise)

  <path class="walls" d="M{left} {eaves}V{floor_y}H{right}V{eaves}"/>
  if @room.beam_rise < @room.peak_rise {
    beam = @room.wall_height + @room.beam_rise
    inset = (right - left) / 2.0 * F64(@room.beam_rise) / F64(@room.peak_rise)
    <path
      class="gable"
      d="M{left + inset} {y_of(beam)}L{width / 2.0} {peak}L{right - inset} {y_of(beam)}Z"
    />
    <path class="leader" d="M{right - inset} {y_of(beam)}H{right + 4.0}"/>
    <text class="beam" x={right + 8.0} y={y_of(beam)}>"Beam {meters(beam)}"</text>
  }
  <path class="slopes" d="M{left} {eaves}L{width / 2.0} {peak}L{right} {eaves}"/>
  <text class="wall" x={left - 10.0} y={eaves}>"Wall {meters(@room.wall_height)}"</text>
  <text x={left - 36.0} y={floor_y - 8.0}>
    if @room.rolls_to.is_east_or_west() { "South" } else { "West" }
  </text>
  <text x={right + 36.0} y={floor_y - 8.0}>
    if @room.rolls_to.is_east_or_west() { "North" } else { "East" }
  </text>
}

view Parked(scope: Telescope) {
  (left, right) = roof.edges_across(@room, scope.pier())

  <Piece
    scope={scope}
    is_selected={selection.current?.id == scope.id}
    is_flagged={not planner.current.roof_clears(scope) or scope.is_too_low()}
    aria-label="{wording.label(scope, planner.current)}, on a pier of {spoken_meters(scope.pier_height)}"
    on.nudge={planner.apply(:telescope(raised_to(scope, scope.pier_height + value.up)))}
  >
    for (part, box) in scope.parked_parts() key part {
      <path class={part.name} d={outline(box)}/>
    }
    <text class="letter" x={x_of((left + right) / 2)} y={y_of(scope.pier_height)}>
      {scope.letter()}
    </text>
  </Piece>
}
