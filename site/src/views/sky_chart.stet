// One telescope's sky, with a dot for each sampled direction that's blocked.
import ../chart
import ../observing
import ../planner
import ../rules/rays { Direction }
import ../rules/ridge
import ../rules/sky { Survey }

// The chart and the compass points round it fit in a square of this size.
pub const size = 450.0

// A smaller patch would be covered by its own letter.
const fewest_dots_to_label = 30

live dots = observing.directions.map(chart.dot_for)

pub view SkyChart(survey: Survey, children: view(), ...svg) {
  live patches = chart.patches(survey.sights, @dots)

  <svg class="sky-chart" viewBox="{-size / 2.0} {-size / 2.0} {size} {size}" ...>
    <circle class="open" r={chart.radius + 2.0}/>
    for blocker, patch in @patches {
      if blocker is :neighbor(id) {
        <path class="patch scope-{id}" d={patch.path}/>
      } else {
        <path class="patch cover-{sky.cover_of(blocker).name}" d={patch.path}/>
      }
    }
    <Graticule/>
    for scope in planner.current.telescopes {
      patch = @patches.get(:neighbor(scope.id)) else continue
      if patch.dot_count >= fewest_dots_to_label {
        <text class="letter scope-{scope.id}" x={patch.middle().x} y={patch.middle().y}>
          {scope.letter()}
        </text>
      }
    }
    children()
  </svg>
}

view Graticule() {
  <path class="graticule" d="M{-chart.radius} 0H{chart.radius}M0 {-chart.radius}V{chart.radius}"/>
  for altitude in [30, 60] {
    ring = chart.spot_of(Direction(135.0, F64(altitude)))
    <circle class="graticule" r={ring.length()}/>
    <text class="altitude" x={ring.x} y={ring.y}>"{altitude}°"</text>
  }
  for point in 0..ridge.point_count by 2 {
    spot = chart.spot_of(Direction(F64(point) * ridge.degrees_per_point, 0.0)) * 1.08
    <text class.cardinal={point % 4 == 0} x={spot.x} y={spot.y}>{ridge.point_names[point]}</text>
  }
}
