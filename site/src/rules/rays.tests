fn measured(shape: Shape, azimuth: F64, altitude: F64) -> F64? {
  shape.distance(Direction(azimuth, altitude)).map(distance => distance.round_to(1))
}

test "a ball is met at its near side, and only when it's ahead" {
  ball = Shape.ball(vec3(200.0, 0.0, 0.0), 100.0)
  expect measured(ball, 90.0, 0.0) == 100.0
  expect measured(ball, 90.0, 29.9) is not none and measured(ball, 90.0, 30.1) is none
  expect measured(ball, 270.0, 0.0) is none
}

test "an eye that's inside a shape meets it at once" {
  expect measured(:ball(vec3(50.0, 0.0, 0.0), 100.0), 270.0, 45.0) == 0.0
  expect measured(:convex(sides_of_box(vec3(-1.0, -1.0, -1.0), vec3(1.0, 1.0, 1.0))), 9.0, 9.0)
    == 0.0
}

test "a box is met at its near face, and missed by a line that runs beside it" {
  ahead = Shape.convex(sides_of_box(vec3(-10.0, 100.0, 0.0), vec3(10.0, 120.0, 101.0)))
  expect measured(ahead, 0.0, 45.0) == 141.4 and measured(ahead, 0.0, 46.0) is none
  beside = Shape.convex(sides_of_box(vec3(10.0, 100.0, 0.0), vec3(30.0, 120.0, 101.0)))
  expect measured(beside, 0.0, 10.0) is none
}

test "a near wall hides more than a far one, and none hides the zenith" {
  walls = Shape.enclosure(vec3(-100.0, -300.0, -150.0), vec3(400.0, 300.0, 100.0))
  expect measured(walls, 270.0, 30.0) == 115.5 and measured(walls, 90.0, 30.0) is none
  expect measured(walls, 0.0, 90.0) is none
}
