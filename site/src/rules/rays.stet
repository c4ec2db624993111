// How far a line of sight goes before it meets a shape. Each shape is placed relative to the eye,
// in centimeters, with x to the east, y to the north and z up.
import vectors { Vec3, vec3 }
import ./ridge { Ridge }

pub type Vector = Vec3<F64>

// This can't be NaN, so any two distances can be compared.
pub type Distance = F64 where it >= 0.0

// Both angles are in degrees. The azimuth starts at north, and goes round by the east.
pub type Direction {
  pub readonly azimuth: F64,
  pub readonly altitude: F64,
  pub readonly toward: Vector,
}

pub fn Direction.new(azimuth: F64, altitude: F64) -> Direction {
  (bearing, climb) = (azimuth.to_radians(), altitude.to_radians())
  toward = vec3(bearing.sin() * climb.cos(), bearing.cos() * climb.cos(), climb.sin())
  Direction { azimuth: azimuth.floor_mod(360.0), altitude, toward }
}

// The points whose dot product with `outward` is at most `limit`.
pub data HalfSpace { outward: Vector, limit: F64 }

pub fn behind(point: Vector, outward: Vector) -> HalfSpace {
  HalfSpace { outward, limit: outward.dot(point) }
}

pub fn sides_of_box(low: Vector, high: Vector) -> List<HalfSpace> {
  axes: List<Vector> = [vec3(1.0, 0.0, 0.0), vec3(0.0, 1.0, 0.0), vec3(0.0, 0.0, 1.0)]
  axes.map(axis => behind(high, axis)) + axes.map(axis => behind(low, -axis))
}

pub type Shape =
  | ball(center: Vector, radius: F64)
  | convex(sides: List<HalfSpace>)
  // Four walls round the eye, given by the bottom southwest corner and the top northeast one.
  | enclosure(low: Vector, high: Vector)
  | skyline(Ridge)

// Returns none if the line of sight misses the shape, and zero if it starts inside.
pub fn Shape.distance(self, direction: Direction) -> Distance? {
  match self {
    :ball(center, radius) => to_ball(direction.toward, center, radius)
    :convex(sides) => to_convex(direction.toward, sides)
    :enclosure(low, high) => to_enclosure(direction.toward, low, high)
    :skyline(ridge) => to_skyline(direction, ridge)
  }
}

fn to_ball(toward: Vector, center: Vector, radius: F64) -> Distance? {
  tangent_squared = center.length_squared() - radius * radius
  if tangent_squared <= 0.0 { return 0.0 }
  closest = center.dot(toward)
  half_chord_squared = closest * closest - tangent_squared
  if closest < 0.0 or half_chord_squared < 0.0 { return none }
  Distance(max(closest - half_chord_squared.sqrt(), 0.0))
}

// The line is inside the shape from the last side that it enters to the first that it leaves.
fn to_convex(toward: Vector, sides: [HalfSpace]) -> Distance? {
  var enters = 0.0, leaves = F64.infinity()
  for side in sides {
    rate = side.outward.dot(toward)
    if rate > 0.0 {
      leaves = min(leaves, side.limit / rate)
    } else if rate < 0.0 {
      enters = max(enters, side.limit / rate)
    } else if side.limit < 0.0 {
      return none
    }

    if enters > leaves { return none }
  }

  Distance(enters)
}

fn to_enclosure(toward: Vector, low: Vector, high: Vector) -> Distance? {
  distance = min(to_either(toward.x, low.x, high.x), to_either(toward.y, low.y, high.y))
  if distance * toward.z <= high.z { Distance(distance) } else { none }
}

fn to_either(rate: F64, low: F64, high: F64) -> F64 {
  if rate > 0.0 { high / rate } else if rate < 0.0 { low / rate } else { F64.infinity() }
}

// The mountains are further off than anything else, so they look the same from every pier.
fn to_skyline(direction: Direction, ridge: Ridge) -> Distance? {
  if direction.altitude <= ridge.height_at(direction.azimuth) { F64.max_value() } else { none }
}
