const rounding = 1e-6

fn corners(prism: Prism) -> List<Vector> { prism.first + prism.second }

fn is_near(first: F64, second: F64) -> Bool { (first - second).abs() < rounding }

test "a tube is drawn at its size, along its aim and inside its swept space" (
  scope: Telescope,
  azimuth: u16,
  altitude: u8,
) {
  aim = Direction(F64(azimuth), F64(altitude % 91))
  drawn = tube(scope, aim)
  expect (drawn.middle() - vector_to(scope.pivot())).cross(aim.toward).length() < rounding
  for index, corner in corners(drawn) {
    offset = corner - vector_to(scope.pivot())
    end = if index < drawn.first.size {
      -scope.tube_length - 2 * scope.camera
    } else {
      scope.tube_length + 2 * scope.dew_shield
    }

    expect is_near(2.0 * offset.dot(aim.toward), F64(end))
    expect is_near(2.0 * offset.cross(aim.toward).length(), F64(scope.tube_width))
    expect offset.length() < F64(scope.reach()) + rounding
  }
}

test "the roof is drawn over the room, and moved the way that it rolls" (
  room: Building,
  shift: u16,
) {
  (length, width, eaves) = (F64(room.length), F64(room.width), F64(room.wall_height))
  (east, north) = match room.rolls_to {
    :north => (0.0, 1.0)
    :east => (1.0, 0.0)
    :south => (0.0, -1.0)
    :west => (-1.0, 0.0)
  }

  heading: Vector = vec3(east, north, 0.0)
  [back, front, left, right] = roof(room, F64(shift)) else panic("a roof has four parts")
  slopes = corners(left) + corners(right)
  for (x, y) in [(0.0, 0.0), (length, 0.0), (0.0, width), (length, width)] {
    eave = vec3(x, y, eaves) + heading * F64(shift)
    expect slopes.any(corner => (corner - eave).length() < rounding)
  }

  // The gable that crosses the room comes down to the beam, and the other to the walls.
  expect front.middle().dot(heading) < back.middle().dot(heading)
  expect spans_heights(
    front,
    eaves + F64(min(room.beam_rise, room.peak_rise)),
    eaves + F64(room.peak_rise),
  )
  expect spans_heights(back, eaves, eaves + F64(room.peak_rise))
}

test "each wall is drawn just outside its side of the room, and as high as it is" (room: Building) {
  expect Side.all.all(side => spans_heights(wall(room, side), 0.0, F64(room.wall_height)))
  expect corners(wall(room, :north)).map(corner => corner.y).min() == F64(room.width)
  expect corners(wall(room, :east)).map(corner => corner.x).min() == F64(room.length)
  expect corners(wall(room, :south)).map(corner => corner.y).max() == 0.0
  expect corners(wall(room, :west)).map(corner => corner.x).max() == 0.0
}

fn spans_heights(prism: Prism, bottom: F64, top: F64) -> Bool {
  heights = corners(prism).map(corner => corner.z).sorted()
  is_near(heights[0], bottom) and is_near(heights[heights.size - 1], top)
}
