// The mountains' skyline, as its angle above level at sixteen points of the compass.
import json { Json }

pub const point_count = 16
pub const degrees_per_point = 22.5

pub const point_names: List<Text> = [
  "N", "NNE", "NE", "ENE", "E", "ESE", "SE", "SSE", "S", "SSW", "SW", "WSW", "W", "WNW", "NW",
  "NNW",
]

pub const steepest = 60

pub type Degrees = Decimal(1)
pub type Height = Degrees where 0 <= it <= steepest
pub type CompassPoint = Int where 0 <= it < point_count

// The heights start at north, and go round by the east.
pub data Ridge { heights: List<Height> } where heights.size == point_count
pub Ridge is Json

pub fn Ridge.level(height: Height) -> Ridge { Ridge { heights: List.filled(point_count, height) } }

// Between two points of the compass, the skyline climbs evenly. Both angles are in degrees.
pub fn Ridge.height_at(self, azimuth: F64) -> F64 {
  position = azimuth.floor_mod(360.0) / degrees_per_point
  before = position.floor().to_int_clamped(0, point_count - 1)
  (from, to) = (F64(@heights[before]), F64(@heights[(before + 1) % point_count]))
  from + (to - from) * (position - F64(before))
}

pub fn nearest_point(azimuth: F64) -> CompassPoint {
  (azimuth.floor_mod(360.0) / degrees_per_point).round().to_int_clamped(0, point_count)
    % point_count
}

test "the skyline joins up across north" {
  var ridge = Ridge.level(10)
  ridge.heights[0] = 30
  expect ridge.height_at(0.0) == 30.0 and ridge.height_at(360.0) == 30.0
  expect ridge.height_at(5.625) == 25.0 and ridge.height_at(354.375) == 25.0
  expect ridge.height_at(-11.25) == 20.0 and ridge.height_at(180.0) == 10.0
}

expect [11.0, 12.0, 270.0, 355.0].map(azimuth => point_names[nearest_point(azimuth)])
  == ["N", "NNE", "W", "N"]
