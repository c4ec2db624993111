// How the selected telescope's open sky grows with its pier, and where the roof puts a stop to
// that.
import ../observing
import ../planner
import ../planner/selection
import ../rules/roof
import ../rules/sky { Percent }
import ../rules/telescope { PierHeight, Telescope, highest_pier, lowest_pier }
import ../wording { meters }
import ./drawing { width }

const left = 52.0
const right = width - 32.0
const top = 10.0
const bottom = 108.0
const height_step = 20

// The label is centered on its dot, so it's held this far from each end, to stay in the drawing.
// These are about half the widths of "71.81% open sky" and "100.00% open sky above 30°" on a phone,
// where the letters are largest.
const half_short_label = 70.0
const half_long_label = 115.0

// Builders need some tolerance, so the button stops this many centimeters short of the roof.
const spare_headroom = 5

fn x_of(pier_height: Int) -> F64 {
  (
    left + (right - left) * F64(pier_height - lowest_pier) / F64(highest_pier - lowest_pier)
  ).round_to(1)
}

fn y_of(share: Percent) -> F64 { (bottom - (bottom - top) * F64(share) / 100.0).round_to(1) }

data SkyAtHeight { pier_height: Int, open: Percent }

fn points_for(scope: Telescope) -> List<SkyAtHeight> {
  var points = List<SkyAtHeight>()
  for pier_height in lowest_pier..=highest_pier by height_step {
    survey =
      observing.survey(Telescope { ..scope, pier_height: PierHeight(pier_height) }, planner.settled)
    points.push(SkyAtHeight { pier_height, open: survey.share(:open) })
  }

  points
}

// The pier is often between two of the points, where a straight line would miss its share.
fn curve_through(now: SkyAtHeight, points: [SkyAtHeight]) -> Text {
  lower = points.filter(point => point.pier_height < now.pier_height)
  higher = points.filter(point => point.pier_height > now.pier_height)
  corners = (lower + [now] + higher).map(point => "{x_of(point.pier_height)} {y_of(point.open)}")
  "M{corners.join("L")}"
}

pub view TradeOff(scope: Telescope) {
  // The points take many surveys, so they aren't worked out again until a drag has ended.
  live points = selection.settled.map(settled => points_for(settled)) else []
  live open_share = observing.selected_survey.share(:open)
  live now = SkyAtHeight { pier_height: scope.pier_height, open: @open_share }
  live curve = curve_through(@now, @points)
  live limit = x_of(roof.tallest_pier(planner.current.room, scope) else lowest_pier)
  live which_sky = wording.which_sky(observing.lowest_altitude)
  live label_room = if @which_sky is none { half_short_label } else { half_long_label }

  <svg
    class="drawing trade-off scope-{scope.id}"
    viewBox="0 0 {width} 130"
    role="img"
    aria-label="Open sky for each height of pier"
  >
    <rect class="forbidden" x={@limit} y={top} width={right - @limit} height={bottom - top}/>
    if right - @limit > 130.0 {
      <text class="refusal" x={(@limit + right) / 2.0} y={bottom - 14.0}>
        "The roof can't close"
      </text>
    }
    for share in [Percent(0), 50, 100] {
      <path class="grid" d="M{left} {y_of(share)}H{right}"/>
      <text x={left - 26.0} y={y_of(share)}>"{F64(share).to_fixed(0)}%"</text>
    }
    for pier_height in 100..=highest_pier by 100 {
      <text x={x_of(pier_height)} y={bottom + 13.0}>{meters(pier_height)}</text>
    }
    <path class="curve" d={@curve}/>
    <circle cx={x_of(scope.pier_height)} cy={y_of(@open_share)} r="5"/>
    <text
      class="now"
      x={x_of(scope.pier_height).clamp(left + @label_room, right - @label_room)}
      y={y_of(@open_share) + if @open_share > 30 { 18.0 } else { -18.0 }}
    >
      "{@open_share}% open sky"
      if @which_sky is some(words) { " {words}" }
    </text>
  </svg>
  <Limit scope={scope}/>
}

view Limit(scope: Telescope) {
  (room, name) = (planner.current.room, wording.label(scope, planner.current))

  <div class="limit">
    <p class="hint">
      if roof.tallest_pier(room, scope) is some(tallest) {
        "Drag a telescope up or down. The roof clears {name} on a pier of up to {meters(tallest)}."
      } else {
        "No pier is low enough for the roof to clear {name}."
      }
    </p>
    if roof.fitted_pier(room, scope, spare_headroom) is some(pier_height) {
      <button
        class="small"
        data-tip="The tallest pier that leaves {spare_headroom}\u{a0}cm to spare"
        on.click={planner.apply(:telescope(Telescope { ..scope, pier_height }))}
      >
        "Fit under the roof"
      </button>
    }
  </div>
}
