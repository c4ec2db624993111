// How a telescope is turned, on its way between the sky and its parking place.
import ../rules/rays { Direction, Vector }
import ../rules/telescope { Telescope, TubeSide }

// A shaft that climbs less than this is level, but for floating point's rounding.
const least_climb = 1e-9

// `roll` turns a German mount about its tube. At 0° the tube is to the right of the pivot, at 90°
// over it, and at 180° to its left. So between those, the counterweight is never the higher end.
pub data Pose { aim: Direction, roll: F64 }

// `parked` goes from 0, when the telescope is aimed, to 1.
pub fn Pose.new(scope: Telescope, aim: Direction, latitude: F64, parked: F64) -> Pose {
  (azimuth, altitude) = match scope.parking {
    :north => (0.0, 0.0)
    :south => (180.0, 0.0)
    :east => (90.0, 0.0)
    :west => (270.0, 0.0)
    :upright if scope.mount == :german => ((aim.azimuth / 180.0).round() * 180.0, 90.0)
    :upright => (aim.azimuth, 90.0)
  }

  // It turns the shorter way round.
  turn = (azimuth - aim.azimuth + 180.0).floor_mod(360.0) - 180.0
  roll = tracking_roll(aim, latitude, scope.tube_side)
  Pose {
    aim: Direction(aim.azimuth + turn * parked, aim.altitude + (altitude - aim.altitude) * parked),
    roll: roll + (level_roll(Direction(azimuth, altitude), scope.tube_side) - roll) * parked,
  }
}

// The direction from the pivot to a German mount's tube. It's always square to the aim.
pub fn Pose.shaft(self) -> Vector {
  angle = @roll.to_radians()
  right_of(@aim) * angle.cos() + above(@aim) * angle.sin()
}

pub fn right_of(aim: Direction) -> Vector { Direction(aim.azimuth + 90.0, 0.0).toward }

fn above(aim: Direction) -> Vector { right_of(aim).cross(aim.toward) }

// The roll that puts the shaft square to the celestial pole. A level shaft could lie either way
// round, and so could any shaft when the aim is the pole itself.
fn tracking_roll(aim: Direction, latitude: F64, side: TubeSide) -> F64 {
  pole = Direction(0.0, latitude).toward
  climb = -right_of(aim).dot(pole)
  if climb.abs() < least_climb { return level_roll(aim, side) }
  climb.atan2(above(aim).dot(pole)).to_degrees().floor_mod(180.0)
}

fn level_roll(aim: Direction, side: TubeSide) -> F64 {
  if (right_of(aim).x > 0.0) == (side == :east) { 0.0 } else { 180.0 }
}
