import ../rules/layout { Latitude }
import ../rules/rays { Direction }
import ../rules/solids { Block }

const rounding = 1e-6

fn corners(prism: Prism) -> List<Vector> { prism.first + prism.second }

fn is_near(first: F64, second: F64) -> Bool { (first - second).abs() < rounding }

test "a tube is drawn at its size, along its aim and inside its swept space" (
  scope: Telescope,
  azimuth: u16,
  altitude: u8,
  latitude: Latitude,
  percent_parked: u8,
) {
  target = Direction(F64(azimuth), F64(altitude % 91))
  posed = Pose(scope, target, F64(latitude), F64(percent_parked % 101) / 100.0)
  (aim, drawn) = (posed.aim, tube(scope, posed))
  aside = if scope.mount == :german { F64(2 * scope.saddle + scope.tube_width) / 2.0 } else { 0.0 }
  held_at = vector_to(scope.pivot()) + posed.shaft() * aside
  expect (drawn.middle() - held_at).cross(aim.toward).length() < rounding
  for index, corner in corners(drawn) {
    offset = corner - vector_to(scope.pivot())
    end = if index < drawn.first.size {
      -scope.tube_length - 2 * scope.camera
    } else {
      scope.tube_length + 2 * scope.dew_shield
    }

    expect is_near(2.0 * offset.dot(aim.toward), F64(end))
    expect is_near(2.0 * (corner - held_at).cross(aim.toward).length(), F64(scope.tube_width))
    expect offset.length() < F64(scope.reach()) + rounding
  }
}

test "an aimed shaft is square to the tube and the pole, and its counterweight is never higher" (
  any_mount: Telescope,
  azimuth: u16,
  altitude: u8,
  latitude: Latitude,
) {
  scope = any_mount.put_on(:german)
  (climb, pivot) = (F64(latitude).to_radians(), vector_to(scope.pivot()))
  pole: Vector = vec3(0.0, climb.cos(), climb.sin())
  for aim in [
    Direction(F64(azimuth), F64(altitude % 91)),
    Direction(F64(azimuth % 4) * 90.0, F64(altitude % 2) * 90.0),
    Direction(if latitude < 0 { 180.0 } else { 0.0 }, F64(latitude).abs()),
  ] {
    posed = Pose(scope, aim, F64(latitude), 0.0)
    expect (posed.aim.toward - aim.toward).length() < rounding
    weight = counterweight(scope, posed)
    to_end = (weight.middle() - pivot) * 2.0
    expect is_near(to_end.length(), F64(scope.counterweight)) and to_end.z < rounding
    expect is_near(to_end.dot(aim.toward), 0.0) and is_near(to_end.dot(pole), 0.0)
    expect is_near(to_end.dot(posed.shaft()), -F64(scope.counterweight))
    expect weight.first.all(corner => is_near((corner - pivot).length(), 10.0))
    for corner in corners(weight) + corners(saddle(scope, posed)) {
      expect (corner - pivot).length() < F64(scope.reach()) + rounding
    }
  }
}

// A box's sides are rounded outward, by up to half a centimeter.
fn expect_in_box(prism: Prism, block: Block?) {
  Block { low, high } = block else panic("the part has no box")
  expect (prism.middle() - (vector_to(low) + vector_to(high)) * 0.5).length() < rounding
  for corner in corners(prism) {
    (from_low, to_high) = (corner - vector_to(low), vector_to(high) - corner)
    expect [from_low, to_high].all(gap => min(gap.x, min(gap.y, gap.z)) > -rounding)
  }
}

test "from any aim, each part comes to rest in its box" (
  scope: Telescope,
  azimuth: u16,
  altitude: u8,
  latitude: Latitude,
) {
  posed = Pose(scope, Direction(F64(azimuth), F64(altitude % 91)), F64(latitude), 1.0)
  expect_in_box(tube(scope, posed), scope.parked_tube())
  if scope.mount == :german {
    expect_in_box(saddle(scope, posed), scope.parked_saddle())
    expect_in_box(counterweight(scope, posed), scope.parked_counterweight())
  }
}

test "the roof is drawn over the room, and moved the way that it rolls" (
  room: Building,
  shift: u16,
) {
  (length, width, eaves) = (F64(room.length), F64(room.width), F64(room.wall_height))
  (east, north) = match room.rolls_to {
    :north => (0.0, 1.0)
    :east => (1.0, 0.0)
    :south => (0.0, -1.0)
    :west => (-1.0, 0.0)
  }

  heading: Vector = vec3(east, north, 0.0)
  [back, front, left, right] = roof(room, F64(shift)) else panic("a roof has four parts")
  slopes = corners(left) + corners(right)
  for (x, y) in [(0.0, 0.0), (length, 0.0), (0.0, width), (length, width)] {
    eave = vec3(x, y, eaves) + heading * F64(shift)
    expect slopes.any(corner => (corner - eave).length() < rounding)
  }

  // The gable that crosses the room comes down to the beam, and the other to the walls.
  expect front.middle().dot(heading) < back.middle().dot(heading)
  expect spans_heights(
    front,
    eaves + F64(min(room.beam_rise, room.peak_rise)),
    eaves + F64(room.peak_rise),
  )
  expect spans_heights(back, eaves, eaves + F64(room.peak_rise))
}

test "each wall is drawn just outside its side of the room, and as high as it is" (room: Building) {
  expect Side.all.all(side => spans_heights(wall(room, side), 0.0, F64(room.wall_height)))
  expect corners(wall(room, :north)).map(corner => corner.y).min() == F64(room.width)
  expect corners(wall(room, :east)).map(corner => corner.x).min() == F64(room.length)
  expect corners(wall(room, :south)).map(corner => corner.y).max() == 0.0
  expect corners(wall(room, :west)).map(corner => corner.x).max() == 0.0
}

fn spans_heights(prism: Prism, bottom: F64, top: F64) -> Bool {
  heights = corners(prism).map(corner => corner.z).sorted()
  is_near(heights[0], bottom) and is_near(heights[heights.size - 1], top)
}
