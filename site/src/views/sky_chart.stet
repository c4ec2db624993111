// One telescope's sky, with a dot for each sampled direction that's blocked, and the low sky gray.
import ../chart
import ../observing
import ../planner
import ../rules/rays { Direction }
import ../rules/ridge
import ../rules/sky { Survey }

// The chart and the compass points round it fit in a square of this size.
pub const size = 450.0

const rim = chart.radius + 2.0

// These two are for samples that fill the whole chart. A smaller patch would be covered by its own
// letter.
const dot_width = 5.2
const fewest_dots_to_label = 30.0

live dots = observing.directions.map(chart.dot_for)
live sampled_area = sky.fraction_above(observing.lowest_altitude)

pub view SkyChart(survey: Survey, children: view(), ...svg) {
  live patches = chart.patches(survey.sights, @dots)

  <svg class="sky-chart" viewBox="{-size / 2.0} {-size / 2.0} {size} {size}" ...>
    <circle class="open" r={rim}/>
    <g stroke-width={dot_width * @sampled_area.sqrt()}>
      for blocker, patch in @patches {
        if blocker is :neighbor(id) {
          <path class="patch scope-{id}" d={patch.path}/>
        } else {
          <path class="patch cover-{sky.cover_of(blocker).name}" d={patch.path}/>
        }
      }
    </g>
    if observing.lowest_altitude > 0 { <LowSky/> }
    <Graticule/>
    for scope in planner.current.telescopes {
      patch = @patches.get(:neighbor(scope.id)) else continue
      if F64(patch.dot_count) * @sampled_area >= fewest_dots_to_label {
        <text class="letter scope-{scope.id}" x={patch.middle().x} y={patch.middle().y}>
          {scope.letter()}
        </text>
      }
    }
    children()
  </svg>
}

view LowSky() {
  inside = chart.spot_of(Direction(0.0, F64(observing.lowest_altitude))).length()

  <circle class="low-sky" r={(rim + inside) / 2.0} stroke-width={rim - inside}/>
}

pub view GrayNote() {
  if observing.lowest_altitude > 0 {
    <p class="hint gray-note">
      "Gray is the sky below {observing.lowest_altitude}°, which no share counts."
    </p>
  }
}

view Graticule() {
  <path class="graticule" d="M{-chart.radius} 0H{chart.radius}M0 {-chart.radius}V{chart.radius}"/>
  for altitude in [30, 60] {
    ring = chart.spot_of(Direction(135.0, F64(altitude)))
    <circle class="graticule" r={ring.length()}/>
    <text class="altitude" x={ring.x} y={ring.y}>"{altitude}°"</text>
  }
  for point in 0..ridge.point_count by 2 {
    spot = chart.spot_of(Direction(F64(point) * ridge.degrees_per_point, 0.0)) * 1.08
    <text class.cardinal={point % 4 == 0} x={spot.x} y={spot.y}>{ridge.point_names[point]}</text>
  }
}
