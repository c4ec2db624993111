// The lemmas behind the claims on solids.
part of solids

proof fn squares_keep_order(small: Int, large: Int) {
  require 0 <= small <= large or large <= small <= 0
  claim small * small <= large * large
}

// A step of at most `first` and then one of at most `second` go no further than their sum.
proof fn triangle_inequality(a: Step, b: Step, first: Int, second: Int) {
  require first >= 0 and dot(a, a) <= first * first
  require second >= 0 and dot(b, b) <= second * second
  claim dot(a, a) + 2 * dot(a, b) + dot(b, b) <= (first + second) * (first + second)

  // This is Cauchy and Schwarz's inequality, by way of Lagrange's identity.
  cross = Step { x: a.y * b.z - a.z * b.y, y: a.z * b.x - a.x * b.z, z: a.x * b.y - a.y * b.x }
  prove dot(a, b) * dot(a, b) + dot(cross, cross) == dot(a, a) * dot(b, b)
  prove dot(cross, cross) >= 0
  prove dot(a, a) * dot(b, b) <= (first * second) * (first * second)
  prove dot(a, b) <= first * second
}

proof fn overlapping_balls_are_near(a: Ball, b: Ball, place: Place) {
  require a.covers(place) and b.covers(place)
  claim a.center.distance_squared(b.center) <= (a.radius + b.radius) * (a.radius + b.radius)

  (parts, reach) = (place.parts, a.radius + b.radius)
  (from, to) = (a.center.in_parts(parts), b.center.in_parts(parts))
  triangle_inequality(step(from, place), step(place, to), a.radius * parts, b.radius * parts)
  prove a.center.distance_squared(b.center) * (parts * parts) <= reach * reach * (parts * parts)
}

proof fn near_balls_overlap(a: Ball, b: Ball) {
  require a.center.distance_squared(b.center) <= (a.radius + b.radius) * (a.radius + b.radius)
  claim any place: Place { a.covers(place) and b.covers(place) }

  // This place divides the line between the centers in the ratio of the radii.
  reach = a.radius + b.radius
  shared = if reach == 0 {
    a.center.in_parts(1)
  } else {
    Place {
      x: a.center.x * b.radius + b.center.x * a.radius,
      y: a.center.y * b.radius + b.center.y * a.radius,
      z: a.center.z * b.radius + b.center.z * a.radius,
      parts: reach,
    }
  }

  // Its distance from each center is that ball's share of the whole line.
  scaling_keeps_order(a.center.distance_squared(b.center), reach * reach, a.radius * a.radius)

  // The same goes for the other ball.
  scaling_keeps_order(a.center.distance_squared(b.center), reach * reach, b.radius * b.radius)
  prove a.covers(shared) and b.covers(shared)
}

proof fn an_overlap_includes_the_nearest_point(ball: Ball, block: Block, place: Place) {
  require ball.covers(place) and block.covers(place)
  claim ball.holds(block.nearest_to(ball.center))

  (parts, nearest) = (place.parts, block.nearest_to(ball.center))
  short = step(ball.center.in_parts(parts), nearest.in_parts(parts))
  long = step(ball.center.in_parts(parts), place)
  squares_keep_order(short.x, long.x)
  squares_keep_order(short.y, long.y)
  squares_keep_order(short.z, long.z)
  prove dot(short, short) == ball.center.distance_squared(nearest) * (parts * parts)
}

pub proof fn a_ball_is_within_its_radius(ball: Ball, place: Place) {
  require ball.covers(place)

  spec center = ball.center
  spec radius = ball.radius
  claim (center.x - radius) * place.parts <= place.x <= (center.x + radius) * place.parts
  claim (center.y - radius) * place.parts <= place.y <= (center.y + radius) * place.parts
  claim (center.z - radius) * place.parts <= place.z <= (center.z + radius) * place.parts

  (offset, limit) = (step(center.in_parts(place.parts), place), radius * place.parts)
  a_side_is_within_the_diagonal(offset.x, offset.y, offset.z, limit)
  a_side_is_within_the_diagonal(offset.y, offset.z, offset.x, limit)
  a_side_is_within_the_diagonal(offset.z, offset.x, offset.y, limit)
}

proof fn a_side_is_within_the_diagonal(side: Int, second: Int, third: Int, diagonal: Int) {
  require diagonal >= 0 and side * side + second * second + third * third <= diagonal * diagonal
  claim -diagonal <= side <= diagonal
}
