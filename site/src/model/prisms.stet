// The solid parts that the model is built from, in centimeters.
import math { tau }
import vectors { vec3 }
import ../rules/building { Building, Side }
import ../rules/coordinates { on_rails, vector_to }
import ../rules/rays { Vector }
import ../rules/telescope { Telescope, counterweight_half_width, saddle_half_width }
import ./pose { Pose }

const wall_thickness = 14.0
const sheet_thickness = 6.0
const cylinder_sides = 14

// Two convex ends, whose corners are joined in order.
pub data Prism { first: List<Vector>, second: List<Vector> }

fn extruded(corners: [Vector], step: Vector) -> Prism {
  Prism { first: corners, second: corners.map(corner => corner + step) }
}

pub fn Prism.middle(self) -> Vector {
  var sum = vec3(0.0, 0.0, 0.0)
  for index, corner in @first { sum += corner + @second[index] }
  sum * (0.5 / F64(@first.size))
}

pub fn Prism.faces(self) -> List<List<Vector>> {
  var found: List<List<Vector>> = [@first, @second]
  for index in 0..@first.size {
    next = (index + 1) % @first.size
    found.push([@first[index], @first[next], @second[next], @second[index]])
  }

  found
}

pub fn box(low: Vector, high: Vector) -> Prism {
  base = [
    low,
    Vector { ..low, x: high.x },
    Vector { ..high, z: low.z },
    Vector { ..low, y: high.y },
  ]
  extruded(base, vec3(0.0, 0.0, high.z - low.z))
}

pub fn floor(room: Building) -> Prism {
  box(vec3(-30.0, -30.0, -12.0), vec3(F64(room.length) + 30.0, F64(room.width) + 30.0, 0.0))
}

pub fn wall(room: Building, side: Side) -> Prism {
  (east, north, top) = (F64(room.length), F64(room.width), F64(room.wall_height))
  match side {
    :north => box(vec3(0.0, north, 0.0), vec3(east, north + wall_thickness, top))
    :east => box(vec3(east, 0.0, 0.0), vec3(east + wall_thickness, north, top))
    :south => box(vec3(0.0, -wall_thickness, 0.0), vec3(east, 0.0, top))
    :west => box(vec3(-wall_thickness, 0.0, 0.0), vec3(0.0, north, top))
  }
}

// The two gables and the two slopes, once the roof has rolled `shift` from being shut.
pub fn roof(room: Building, shift: F64) -> List<Prism> {
  (span, eaves) = (F64(room.span()), F64(room.wall_height))
  (left, right) = (on_rails(room, shift, 0.0, eaves), on_rails(room, shift, span, eaves))
  peak = on_rails(room, shift, span / 2.0, eaves + F64(room.peak_rise))
  along = on_rails(room, shift + 1.0, 0.0, eaves) - left
  (run, lift) = (along * F64(room.run()), vec3(0.0, 0.0, sheet_thickness))
  to_beam = if room.beam_rise < room.peak_rise {
    F64(room.beam_rise) / F64(room.peak_rise)
  } else {
    1.0
  }

  [
    extruded([left + run, peak + run, right + run], along * sheet_thickness),
    extruded([left.mix(peak, to_beam), peak, right.mix(peak, to_beam)], along * sheet_thickness),
    extruded([left, peak, peak + lift, left + lift], run),
    extruded([right, peak, peak + lift, right + lift], run),
  ]
}

// A pier is drawn up to the underside of what turns on it.
pub fn pier(scope: Telescope) -> Prism {
  block = scope.pier()
  gap = match scope.mount {
    :fork => F64(scope.tube_width) / 2.0
    :german => F64(counterweight_half_width)
  }

  box(vector_to(block.low), vector_to(block.high) - vec3(0.0, 0.0, gap))
}

pub fn tube(scope: Telescope, posed: Pose) -> Prism {
  (ahead, radius) = (posed.aim.toward, F64(scope.tube_width) / 2.0)
  aside = if scope.mount == :german { F64(scope.saddle) + radius } else { 0.0 }
  middle = vector_to(scope.pivot()) + posed.shaft() * aside
  back = middle - ahead * (F64(scope.tube_length) / 2.0 + F64(scope.camera))
  length = F64(scope.camera + scope.tube_length + scope.dew_shield)
  cylinder(back, ahead, length, pose.right_of(posed.aim) * radius)
}

pub fn saddle(scope: Telescope, posed: Pose) -> Prism {
  spoke = posed.aim.toward * F64(saddle_half_width)
  cylinder(vector_to(scope.pivot()), posed.shaft(), F64(scope.saddle), spoke)
}

pub fn counterweight(scope: Telescope, posed: Pose) -> Prism {
  spoke = posed.aim.toward * F64(counterweight_half_width)
  cylinder(vector_to(scope.pivot()), -posed.shaft(), F64(scope.counterweight), spoke)
}

// `spoke` goes from the axis to the rim, square to it.
fn cylinder(start: Vector, axis: Vector, length: F64, spoke: Vector) -> Prism {
  rim = List.filled_by(cylinder_sides, index => {
    angle = tau * F64(index) / F64(cylinder_sides)
    start + spoke * angle.cos() + spoke.cross(axis) * angle.sin()
  })

  extruded(rim, axis * length)
}
