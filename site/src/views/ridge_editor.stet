// The ridge line as a panorama to drag, and as a field for each point of the compass.
import ../planner
import ../planner/dragging
import ../rules/ridge { CompassPoint, Degrees, point_count, point_names, steepest }
import ./drawing { Drawing, Offset, width }
import ./number_field { NumberField }

const left = 42.0
const right = width - 14.0
const horizon = 192.0
const units_per_degree = 3.0

var held_point: CompassPoint = 0

// The panorama has north at both ends, so `position` goes one past the last point of the compass.
fn x_of(position: Int) -> F64 { left + (right - left) * F64(position) / F64(point_count) }
fn y_of(angle: Degrees) -> F64 { horizon - F64(angle) * units_per_degree }

fn drag_point(offset: Offset) {
  change = (offset.up / units_per_degree).round().to_int_clamped(-steepest, steepest)
  angle = (planner.settled.skyline.heights[@held_point] + Degrees(change)).clamp(0, steepest)
  dragging.preview(:ridge(@held_point, angle))
}

pub view RidgeEditor() {
  <Panorama/>
  <div class="fields points">
    for point in 0..point_count {
      angle: Degrees = planner.current.skyline.heights[point]
      <label>
        {point_names[point]}
        <NumberField
          number={angle}
          unit={:degrees}
          least={0}
          most={steepest}
          if_unreadable="Enter an angle to a tenth of a degree, such as 12.5."
          if_outside="Enter an angle from 0° to {steepest}°."
          has_steps={false}
          on.enter={planner.apply(:ridge(point, value))}
        />
      </label>
    }
  </div>
  <p class="hint">
    "Type the ridge's height in degrees above level, as a clinometer reads it from the site, or drag its points."
  </p>
}

view Panorama() {
  live heights = planner.current.skyline.heights
  live crest = List
    .filled_by(
      point_count + 1,
      position => "{x_of(position)} {y_of(@heights[position % point_count])}",
    )
    .join("L")

  <Drawing
    class="panorama"
    height={216.0}
    aria-label="The ridge line"
    on.drag_by={drag_point(value)}
  >
    <path class="night" d="M{left} {horizon}H{right}V{y_of(steepest)}H{left}Z"/>
    <path class="mountains" d="M{@crest}V{horizon}H{left}Z"/>
    <path class="crest" d="M{@crest}"/>
    for angle in 0..=steepest by 15 {
      <path class="grid" d="M{left} {y_of(Degrees(angle))}H{right}"/>
      <text x={left - 24.0} y={y_of(Degrees(angle))}>"{angle}°"</text>
    }
    for position in 0..=point_count {
      point = position % point_count
      if position % 2 == 0 {
        <text x={x_of(position)} y={horizon + 15.0}>{point_names[point]}</text>
      }
      <circle
        class="handle-{position}"
        cx={x_of(position)}
        cy={y_of(@heights[point])}
        r="5"
        on.pointerdown={
          @held_point = point
          dragging.grab(event)
        }
        on.pointermove={}
      />
    }
  </Drawing>
}
