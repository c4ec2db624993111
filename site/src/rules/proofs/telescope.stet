// The lemmas behind the claims on a telescope's parts.
part of telescope

proof fn a_disk_fits_its_square(first: Int, second: Int, radius: Int) {
  require radius >= 0 and first * first + second * second <= radius * radius
  claim -radius <= first <= radius and -radius <= second <= radius
}

proof fn the_tube_is_in_its_box(scope: Telescope, place: Place) {
  require scope.tube_covers(place)
  claim scope.parked_tube().covers(place)

  (_, first, second) = scope.from_tubes_middle(place)
  a_disk_fits_its_square(first, second, scope.tube_width * place.parts)
  mul_monotonic(scope.tube_length, 2 * scope.tube_length.ceil_div(2), place.parts)
  mul_monotonic(scope.tube_width, 2 * scope.tube_width.ceil_div(2), place.parts)
}

proof fn the_counterweight_is_in_its_box(scope: Telescope, place: Place) {
  require scope.counterweight_covers(place)
  claim scope.parked_counterweight() is some(box) and box.covers(place)

  pivot = scope.pivot().in_parts(place.parts)
  a_disk_fits_its_square(place.y - pivot.y, place.z - pivot.z, 10 * place.parts)
}

// No place in a disk that's `aside` from the origin is further off than the disk's far edge.
proof fn a_disk_is_within_its_far_edge(first: Int, second: Int, radius: Int, aside: Int) {
  require radius >= 0 and aside >= 0 and first * first + second * second <= radius * radius
  claim (first + aside) * (first + aside) + second * second <= (radius + aside) * (radius + aside)
}

// A place that's in a cylinder is no further from the middle of its axis than the rim is.
proof fn a_cylinder_is_within_its_rim(
  along: Int,
  off_axis_squared: Int,
  length: Int,
  radius: Int,
  rim: Int,
  parts: Int,
) {
  require parts > 0 and length * length + radius * radius <= rim * rim
  require -length * parts <= along <= length * parts
  require off_axis_squared <= (radius * parts) * (radius * parts)
  claim along * along + off_axis_squared <= (rim * parts) * (rim * parts)

  prove along * along <= (length * parts) * (length * parts)
}

proof fn the_tube_is_within_reach(scope: Telescope, place: Place) {
  require scope.tube_covers(place)
  claim scope.from_pivot_squared(place)
    <= (scope.reach() * place.parts) * (scope.reach() * place.parts)

  (ahead, first, second) = scope.from_tubes_middle(place)
  (parts, length) = (place.parts, scope.tube_length + 2 * max(scope.dew_shield, scope.camera))
  aside = if scope.mount == :german { 2 * scope.saddle + scope.tube_width } else { 0 }
  outward = if scope.tube_side == :east { first } else { -first }
  off_axis_squared = (outward + aside * parts) * (outward + aside * parts) + second * second
  prove 4 * scope.from_pivot_squared(place) == ahead * ahead + off_axis_squared
  a_disk_is_within_its_far_edge(outward, second, scope.tube_width * parts, aside * parts)
  a_cylinder_is_within_its_rim(
    ahead,
    off_axis_squared,
    length,
    scope.tube_width + aside,
    2 * scope.reach(),
    parts,
  )
}

proof fn the_counterweight_is_within_reach(scope: Telescope, place: Place) {
  require scope.counterweight_covers(place)
  claim scope.from_pivot_squared(place)
    <= (scope.reach() * place.parts) * (scope.reach() * place.parts)

  pivot = scope.pivot().in_parts(place.parts)
  (east, north, up) = (place.x - pivot.x, place.y - pivot.y, place.z - pivot.z)
  a_cylinder_is_within_its_rim(
    east,
    north * north + up * up,
    scope.counterweight,
    10,
    scope.reach(),
    place.parts,
  )
}
