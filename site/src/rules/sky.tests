import math { pi }
import ../example
import ./building { Building, Side }
import ./layout { Layout }
import ./rays { Vector }
import ./ridge { Height, Ridge }
import ./telescope { Telescope }

// A flat roof hides nothing that the walls don't.
const square_room = Building { length: 600, width: 600, wall_height: 200, peak_rise: 0 }
const central = Telescope { id: 0, name: "Ibex", x: 300, y: 300, pier_height: 200 }

fn survey_first(
  telescopes: [Telescope],
  ridge_height: Height = 0,
  above: LowestAltitude = 0,
) -> Survey {
  layout = Layout(square_room, Ridge.level(ridge_height), telescopes)
  Survey(surroundings.seen_from(telescopes[0], layout), sample_directions(above))
}

fn is_about(share: Percent, fraction: F64) -> Bool { (F64(share) - 100.0 * fraction).abs() < 0.1 }

test "the samples are spread evenly over the useful sky, and none is below it" {
  lowest = each(0..=60)
  bottom = F64(lowest).to_radians().sin()

  // Ten rings and ten sectors cut that sky into a hundred patches of equal area.
  var counts = List.filled(100, 0)
  for direction in sample_directions(lowest) {
    toward = direction.toward
    expect direction.altitude > F64(lowest)
    expect toward.z > bottom and (toward.length() - 1.0).abs() < 1e-12
    bearing = toward.x.atan2(toward.y).to_degrees().floor_mod(360.0)
    expect (bearing - direction.azimuth).abs() < 1e-6
    (ring, sector) =
      (((toward.z - bottom) / (1.0 - bottom) * 10.0).floor(), (bearing / 36.0).floor())
    counts[(ring * 10.0 + sector).to_int() else panic("a direction isn't a number")] += 1
  }

  expect counts.all(count => 97 <= count <= 103)
}

test "at 0°, the samples are exactly those from before there was a lowest useful altitude" {
  for index, direction in sample_directions(0) {
    altitude = ((F64(index) + 0.5) / 10_000.0).asin().to_degrees()
    expect direction == Direction(F64(index) * 137.50776405003785, altitude)
  }
}

test "a level ridge hides its band of the useful sky to the nearest hundredth, and none if it's lower" (
  ridge_height: Height,
  lowest: LowestAltitude,
) {
  (crest, bottom) = (F64(ridge_height).to_radians().sin(), F64(lowest).to_radians().sin())
  survey = survey_first([central], ridge_height: ridge_height, above: lowest)
  expect (F64(survey.hidden()) - 100.0 * max(0.0, crest - bottom) / (1.0 - bottom)).abs() < 0.00501
}

test "a pivot that's level with the walls sees the whole sky" {
  expect survey_first([central]).share(:open) == 100
}

test "a level ridge at 30° hides exactly half" {
  survey = survey_first([central], ridge_height: 30)
  expect survey.share(:mountains) == 50 and survey.hidden() == 50
}

test "the walls leave the solid angle of a square opening, and mountains get only what's above them" {
  survey = survey_first([Telescope { ..central, pier_height: 100 }], ridge_height: 30)
  behind_walls = 1.0 - 2.0 / pi * (0.9).asin()
  expect is_about(survey.share(:walls), behind_walls)
  expect is_about(survey.share(:mountains), 0.5 - behind_walls)
}

test "a neighbor at twice its reach hides the top half of a 30° cone, in front of the mountains" {
  neighbor = Telescope { ..central, id: 4, x: 430, tube_length: 120, tube_width: 50 }
  survey = survey_first([central, neighbor], ridge_height: 30)
  expect is_about(survey.share(:neighbors), (1.0 - (0.75).sqrt()) / 2.0)
  expect survey.sights.has(Blocker.neighbor(4)) and survey.hidden() == 50
}

// This slow model shares no geometry with the real code. It walks out along the line of sight, and
// asks what each point is inside.
fn walk(layout: Layout, scope: Telescope, direction: Direction) -> Blocker? {
  eye = Vector { x: F64(scope.x), y: F64(scope.y), z: F64(scope.pier_height) }
  var was_indoors = true
  for step in 0..20_000 {
    point = eye + direction.toward * (F64(step) / 10.0)
    if point.z > 500.0 { break }
    is_indoors = 0.0 < point.x < F64(layout.room.length) and 0.0 < point.y < F64(layout.room.width)
    if was_indoors and not is_indoors and point.z <= F64(layout.room.wall_height) { return :walls }
    was_indoors = is_indoors
    if is_in_open_roof(layout.room, point) { return :roof }
    for other in layout.telescopes {
      if other.id != scope.id and is_in_telescope(other, point) { return :neighbor(other.id) }
    }
  }

  if direction.altitude <= F64(layout.skyline.heights[0]) { :mountains } else { none }
}

fn is_in_telescope(scope: Telescope, point: Vector) -> Bool {
  (east, north, up) =
    (point.x - F64(scope.x), point.y - F64(scope.y), point.z - F64(scope.pier_height))
  (east * east + north * north + up * up).sqrt() <= 65.0
    or (east.abs() <= 15.0 and north.abs() <= 15.0 and up <= 0.0)
}

fn is_in_open_roof(room: Building, point: Vector) -> Bool {
  (length, width) = (F64(room.length), F64(room.width))
  (past_wall, run, fraction_across) = match room.rolls_to {
    :north => (point.y - width, width, point.x / length)
    :east => (point.x - length, length, point.y / width)
    :south => (-point.y, width, point.x / length)
    :west => (-point.x, length, point.y / width)
  }

  rise = F64(room.peak_rise) * (1.0 - (2.0 * fraction_across - 1.0).abs())
  0.0 <= past_wall - F64(room.overrun) <= run and 0.0 <= point.z - F64(room.wall_height) <= rise
}

test "the nearest obstacle is the one that a walk along the line of sight meets first" {
  set_time_limit(120s)
  room = Building {
    length: 700,
    width: 500,
    wall_height: 190,
    peak_rise: 220,
    rolls_to: each(Side.north, :east, :south, :west),
  }

  viewer = Telescope { ..central, y: 220, pier_height: 130, tube_width: 50 }
  layout = Layout(room, Ridge.level(15), [
    viewer,
    Telescope { ..viewer, id: 1, x: 560, y: 260, pier_height: 230 },
    Telescope { ..viewer, id: 2, x: 440, pier_height: 120 },
    Telescope { ..viewer, id: 3, x: 220, y: 150, pier_height: 290 },
  ])

  obstacles = surroundings.seen_from(viewer, layout)
  directions = sample_directions(0)
  var seen = Set<Cover>()
  for index in 0..sample_count by 37 {
    sight = look(obstacles, directions[index])
    expect sight == walk(layout, viewer, directions[index])
    _ = seen.add(cover_of(sight))
  }

  expect seen.size == Cover.all.size
}

// This slow model shares no sampling with the real code. It cuts the sky above an altitude into
// cells of a half by a twentieth of a degree, and weighs each by its area.
fn fractions_by_area(obstacles: [Obstacle], lowest: Int) -> List<F64> {
  var areas = List.filled(Cover.all.size, 0.0)
  for row in lowest * 20..90 * 20 {
    altitude = (F64(row) + 0.5) / 20.0
    for column in 0..720 {
      sight = look(obstacles, Direction((F64(column) + 0.5) / 2.0, altitude))
      areas[Int(cover_of(sight))] += altitude.to_radians().cos()
    }
  }

  whole = areas.sum()
  areas.map(area => area / whole)
}

// Hundreds of samples lie along an obstacle's edge, and which side they fall on moves a share by up
// to about a tenth of a point, at 0° as at any altitude.
const sampling_error = 0.15

test "each share is its part of the useful sky's area" {
  set_time_limit(120s)
  layout = example.high_valley()
  scope = Telescope { ..layout.telescopes[3], pier_height: each(40, 150) }
  (obstacles, lowest) = (surroundings.seen_from(scope, layout), each(0, 1, 15, 30, 45, 60))
  survey = Survey(obstacles, sample_directions(lowest))
  for index, fraction in fractions_by_area(obstacles, lowest) {
    expect (F64(survey.share(Cover.all[index])) - 100.0 * fraction).abs() < sampling_error
  }
}
