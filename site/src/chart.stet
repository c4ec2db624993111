// Lays the sky out on a disk, with the zenith in the middle. This is Lambert's projection, in which
// a patch's share of the disk is its share of the sky. East is on the right, as on the floor plan.
import vectors { Vec2, vec2 }
import ./rules/rays { Direction }
import ./rules/surroundings { Blocker }

pub const radius = 200.0

pub type Spot = Vec2<F64>

pub fn spot_of(direction: Direction) -> Spot {
  toward = direction.toward
  vec2(toward.x, -toward.y) * (radius / (1.0 + toward.z).sqrt())
}

// A spot that's outside the disk stands for the horizon.
pub fn direction_at(spot: Spot) -> Direction {
  sine = max(0.0, 1.0 - spot.length_squared() / (radius * radius))
  Direction(spot.x.atan2(-spot.y).to_degrees(), sine.asin().to_degrees())
}

pub fn coordinates(spot: Spot) -> Text { "{spot.x.round_to(1)} {spot.y.round_to(1)}" }

// A dot is a stroke with no length and round ends, so that one path can draw thousands of them.
pub data Dot { spot: Spot, stroke: Text }

pub fn dot_for(direction: Direction) -> Dot {
  spot = spot_of(direction)
  Dot { spot, stroke: "M{coordinates(spot)}h0" }
}

// All the directions that one thing blocks.
pub type Patch {
  pub readonly path: Text = "",
  pub readonly dot_count: Int = 0,
  sum: Spot = vec2(0.0, 0.0),
}

pub fn Patch.middle(self) -> Spot { @sum * (1.0 / F64(@dot_count)) }

pub fn patches(sights: [Blocker?], dots: [Dot]) -> Map<Blocker, Patch> {
  var found = Map<Blocker, Patch>()
  for index, sight in sights {
    edit patch = found.get_or_insert(sight else continue, Patch {})
    patch.path.add(dots[index].stroke)
    patch.dot_count += 1
    patch.sum += dots[index].spot
  }

  found
}

test "a direction can be read back from its spot" {
  direction = Direction(each(10.0, 100.0, 190.0, 280.0), each(0.0, 30.0, 89.0))
  expect (direction_at(spot_of(direction)).toward - direction.toward).length() < 1e-9
}

test "each blocked direction is drawn in its blocker's patch, and an open one isn't drawn" {
  dots = [45.0, 135.0, 225.0, 315.0].map(azimuth => dot_for(Direction(azimuth, 30.0)))
  drawn = patches([:roof, none, :walls, :roof], dots)
  expect drawn.map((blocker, patch) => (blocker, patch.path))
    == [(:roof, "M100 -100h0M-100 -100h0"), (:walls, "M-100 100h0")]
}
