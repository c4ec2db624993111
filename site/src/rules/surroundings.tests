import random { Rng }
import ./building { Side }
import ./rays { Direction }
import ./ridge { Degrees, Height, Ridge }

// The distance to the nearest piece of one blocker.
fn distance_to(blocker: Blocker, obstacles: [Obstacle], direction: Direction) -> F64? {
  obstacles
    .filter(obstacle => obstacle.blocker == blocker)
    .filter_map(obstacle => obstacle.shape.distance(direction))
    .min()
}

// This reaches 16 cm, so the corners of its pier stick out of its swept space.
const small = Telescope {
  id: 0,
  name: "Pika",
  x: 300,
  y: 300,
  pier_height: 100,
  tube_length: 30,
  tube_width: 6,
}

test "a neighbor's pier blocks the sky, even if it's only a centimeter taller" {
  neighbor = Telescope { ..small, id: 1, x: 400, y: 400, pier_height: 100 + each(1, 30, 60, 300) }
  obstacles = seen_from(small, Layout(Building {}, Ridge.level(0), [small, neighbor]))

  // The line passes 20 cm from the pier's middle, and meets its west face, 85 cm east of the eye.
  distance = distance_to(:neighbor(1), obstacles, Direction(37.0, 0.25))
  expect distance?.round_to(1) == 141.2
}

test "a flat roof ends at its eaves and its gables" {
  (rolls_to, bearing) = each((Side.north, 0.0), (:east, 90.0), (:south, 180.0), (:west, 270.0))
  room = Building { length: 600, width: 600, peak_rise: 0, overrun: 50, rolls_to }
  obstacles = seen_from(small, Layout(room, Ridge.level(0), [small]))

  // The roof is 100 cm above the eye, from 350 to 950 cm ahead of it, and 300 cm to each side.
  for (ahead, aside, is_roof) in [
    (600.0, 299.0, true),
    (600.0, 301.0, false),
    (600.0, -299.0, true),
    (600.0, -301.0, false),
    (351.0, 0.0, true),
    (349.0, 0.0, false),
    (949.0, 0.0, true),
    (951.0, 0.0, false),
  ] {
    aim = Direction(
      bearing + aside.atan2(ahead).to_degrees(),
      (100.0).atan2(ahead.hypot(aside)).to_degrees(),
    )
    expect (distance_to(:roof, obstacles, aim) is not none) == is_roof
  }
}

// This slow model shares no geometry with the real code. It says only how much room there is round
// a point: at least `gap` centimeters, which is negative inside the blocker.
fn gap(blocker: Blocker, layout: Layout, point: Vector) -> F64 {
  match blocker {
    :walls => gap_to_walls(layout.room, point)
    :roof => gap_to_open_roof(layout.room, point)
    :neighbor(id) => gap_to_telescope(layout.telescopes[id], point)
    :mountains => panic("the mountains have no place")
  }
}

// All that's outside the room and below the walls' top counts as wall.
fn gap_to_walls(room: Building, point: Vector) -> F64 {
  indoors = min(min(point.x, F64(room.length) - point.x), min(point.y, F64(room.width) - point.y))
  max(indoors, point.z - F64(room.wall_height))
}

fn gap_to_open_roof(room: Building, point: Vector) -> F64 {
  (length, width) = (F64(room.length), F64(room.width))
  (past_wall, run, across, span) = match room.rolls_to {
    :north => (point.y - width, width, point.x, length)
    :east => (point.x - length, length, point.y, width)
    :south => (-point.y, width, point.x, length)
    :west => (-point.x, length, point.y, width)
  }

  (along, up) = (past_wall - F64(room.overrun), point.z - F64(room.wall_height))
  (from_eave, pitch) = (min(across, span - across), 2.0 * F64(room.peak_rise) / span)
  above_slope = (up - pitch * from_eave) / pitch.hypot(1.0)
  max(max(-along, along - run), max(max(-from_eave, -up), above_slope))
}

fn gap_to_telescope(scope: Telescope, point: Vector) -> F64 {
  offset = point - vec3(F64(scope.x), F64(scope.y), F64(scope.pier_height))
  to_pier = max(max(offset.x.abs(), offset.y.abs()) - 15.0, offset.z)
  min(offset.length() - farthest_point(scope).ceil(), to_pier)
}

fn farthest_point(scope: Telescope) -> F64 {
  (half_length, half_width) = (F64(scope.tube_length) / 2.0, F64(scope.tube_width) / 2.0)
  axis = if scope.mount == :german { F64(scope.saddle) + half_width } else { 0.0 }
  front = vec3(half_length + F64(scope.dew_shield), axis + half_width, 0.0)
  back = vec3(half_length + F64(scope.camera), axis + half_width, 0.0)
  weight = if scope.mount == :german {
    vec3(10.0, F64(scope.counterweight), 0.0).length()
  } else {
    0.0
  }

  max(max(front.length(), back.length()), weight)
}

// Only floating point's rounding is allowed for. This is in centimeters.
const rounding = 1e-6

// Walks out from the eye, as far at each step as there's room for, until it's inside the blocker.
fn walk_into(blocker: Blocker, layout: Layout, eye: Vector, toward: Vector) -> F64? {
  var walked = 0.0
  while walked < 10_000.0 {
    room_left = gap(blocker, layout, eye + toward * walked)
    if room_left < -rounding { return walked }
    walked += max(room_left, 0.05)
  }

  none
}

// Each end of the range comes up one time in ten.
fn pick(edit rng: Rng, least: Int, most: Int) -> Int {
  match rng.below(10) {
    0 => least
    1 => most
    else => least + rng.below(most - least + 1)
  }
}

// Generated telescopes would huddle in one corner, so these are spread over the floor. Each one's
// id is its position in the list.
fn scattered_layout(edit rng: Rng) -> Layout {
  longest = if rng.chance(0.7) { 800 } else { 3000 }
  room = Building {
    length: pick(edit rng, 200, longest),
    width: pick(edit rng, 200, longest),
    wall_height: pick(edit rng, 50, 500),
    peak_rise: pick(edit rng, 0, 400),
    beam_rise: pick(edit rng, 0, 400),
    rolls_to: Side.all[rng.below(4)],
    overrun: pick(edit rng, 0, longest / 3),
  }

  var layout = Layout(room, Ridge.level(0))
  for id in 0..pick(edit rng, 1, 8) {
    layout.put(Telescope {
      id,
      name: "Test",
      x: pick(edit rng, 0, room.length),
      y: pick(edit rng, 0, room.width),
      pier_height: pick(edit rng, 40, 400),
      tube_length: pick(edit rng, 30, if id % 2 == 0 { 80 } else { 400 }),
      tube_width: pick(edit rng, 6, if id % 4 < 2 { 20 } else { 120 }),
      dew_shield: if rng.chance(0.3) { pick(edit rng, 0, 100) } else { 0 },
      camera: if rng.chance(0.3) { pick(edit rng, 0, 100) } else { 0 },
      mount: if rng.chance(0.3) { :german } else { :fork },
      saddle: pick(edit rng, 10, 60),
      counterweight: pick(edit rng, 20, 120),
    })
  }

  layout
}

test "in any layout, each blocker is met where a walk along the line of sight meets it" (
  seed: u32,
) {
  set_time_limit(120s)
  var rng = random.new(seed)
  layout = scattered_layout(edit rng)
  for viewer in layout.telescopes {
    obstacles = seen_from(viewer, layout)
    eye = vec3(F64(viewer.x), F64(viewer.y), F64(viewer.pier_height))
    var blockers: List<Blocker> = [:walls, :roof]
    for other in layout.telescopes {
      if other.id != viewer.id { blockers.push(:neighbor(other.id)) }
    }

    for _ in 0..100 {
      aim = vec3(rng.normal(), rng.normal(), rng.normal().abs() * rng.float())
      toward = aim * (1.0 / aim.length())
      direction = Direction(toward.x.atan2(toward.y).to_degrees(), toward.z.asin().to_degrees())
      for blocker in blockers {
        distance = distance_to(blocker, obstacles, direction)

        // The blocker is there at that distance, and it's nowhere nearer.
        if distance is some(met) { expect gap(blocker, layout, eye + toward * met) <= rounding }
        if walk_into(blocker, layout, eye, toward) is some(inside) {
          expect distance is some(met) and met <= inside
        }
      }
    }
  }
}

test "an uneven ridge hides just what's below it, and is behind everything else" (seed: u32) {
  var rng = random.new(seed)
  var layout = scattered_layout(edit rng)
  layout.skyline = Ridge {
    heights: List.filled_by(16, _ => Height(Degrees.units(pick(edit rng, 0, 600)))),
  }

  obstacles = seen_from(layout.telescopes[0], layout)
  for point, height in layout.skyline.heights {
    (onward, next) = (rng.float(), layout.skyline.heights[(point + 1) % 16])
    azimuth = (F64(point) + onward) * 360.0 / 16.0
    crest = F64(height) * (1.0 - onward) + F64(next) * onward
    expect distance_to(:mountains, obstacles, Direction(azimuth, crest + 0.001)) is none

    // No two parts of the largest building are 100 m apart.
    below = distance_to(:mountains, obstacles, Direction(azimuth, crest - 0.001))
    expect below is some(distance) and distance > 10_000.0
  }
}
