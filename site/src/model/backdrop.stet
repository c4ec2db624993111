// The stars and the mountains behind the model. The crest is the ridge line that was typed in.
import random
import ../planner
import ../rules/ridge { degrees_per_point, point_count }
import ./camera { height, width }

const horizon = 112.0
const units_per_degree = 3.4

data Star { azimuth: F64, y: F64, radius: F64 }

const stars = scatter_stars()

fn scatter_stars() -> List<Star> {
  var dice = random.new(7)
  List.filled_by(180, _ => Star {
    azimuth: dice.float() * 360.0,
    y: dice.float() * horizon,
    radius: 0.3 + dice.float().powi(3) * 0.8,
  })
}

fn x_of(azimuth: F64, heading: F64) -> F64 {
  width / 2.0 + ((azimuth - heading + 180.0).floor_mod(360.0) - 180.0) * units_per_degree
}

// A very high ridge is squashed, so that it stays in the picture.
live upward_scale = min(
  units_per_degree,
  (horizon - 12.0) / (F64(planner.current.skyline.heights.max() else 0) + 1.0),
)

fn crest_y(point: Int) -> F64 {
  horizon - F64(planner.current.skyline.heights[point % point_count]) * @upward_scale
}

pub view Backdrop(heading: F64) {
  <linearGradient id="dusk" x2="0" y2="1">
    <stop stop-color="#070b22"/>
    <stop offset="1" stop-color="#2b3675"/>
  </linearGradient>
  <linearGradient id="snow" gradientUnits="userSpaceOnUse" x2="0" y1="15" y2={horizon}>
    <stop offset="0.15" stop-color="#eef2ff"/>
    <stop offset="0.55" stop-color="#7686bd"/>
    <stop offset="1" stop-color="#1d2547"/>
  </linearGradient>
  <linearGradient id="shade">
    <stop stop-color="#111845" stop-opacity="0.65"/>
    <stop offset="1" stop-color="#111845" stop-opacity="0"/>
  </linearGradient>
  <linearGradient id="plain" x2="0" y2="1">
    <stop stop-color="#1a2140"/>
    <stop offset="1" stop-color="#0e1326"/>
  </linearGradient>
  <rect fill="url(#dusk)" width={width} height={horizon}/>
  for index, star in stars key index {
    <circle fill="#dfe6ff" cx={x_of(star.azimuth, heading)} cy={star.y} r={star.radius}/>
  }
  for point in 0..point_count {
    <Slope point={point} left={x_of(F64(point) * degrees_per_point, heading)}/>
  }
  <rect fill="url(#plain)" y={horizon - 0.5} width={width} height={height - horizon + 0.5}/>
  for point in 0..point_count by 2 {
    <text x={x_of(F64(point) * degrees_per_point, heading)} y={horizon + 9.0} font-size="0.8em">
      {ridge.point_names[point]}
    </text>
  }
}

// The mountainside between one point of the compass and the next. One that falls is in shadow.
view Slope(point: Int, left: F64) {
  right = left + degrees_per_point * units_per_degree + 0.6
  (from, to) = (crest_y(point), crest_y(point + 1))

  <path fill="url(#snow)" d="M{left} {from}L{right} {to}V{horizon}H{left}Z"/>
  if to > from {
    drop = (horizon - from) / 3.0
    <path fill="url(#shade)" d="M{left} {from}l9 {drop}l-5 {drop}l22 {drop}H{right}V{to}Z"/>
  }
}

test "what the camera faces is in the middle, and the compass runs to the right across north" {
  expect x_of(350.0, -10.0) == 320.0 and x_of(0.0, 350.0) == 354.0
}
