// Samples the sky, and counts each direction once: as open, or as blocked by the nearest obstacle.
import ./layout { LowestAltitude }
import ./rays { Direction, Distance }
import ./surroundings { Blocker, Obstacle }

// Each direction stands for exactly 0.01% of the useful sky, so shares need no rounding to add up.
pub const sample_count = 10_000
const golden_angle = 137.50776405003785

pub type Percent = Decimal(2)

pub table Cover | label: Str {
  open          | "Open sky"
  walls         | "Walls"
  roof          | "Open roof"
  neighbors     | "Neighbors"
  mountains     | "Mountains"
}

// How much of the sky above level is above this altitude too, from 0 to 1.
pub fn fraction_above(altitude: LowestAltitude) -> F64 { 1.0 - F64(altitude).to_radians().sin() }

// The directions wind up from the lowest useful altitude like the seeds of a sunflower. Equal steps
// in the sine of the altitude give each of them the same area of sky.
pub fn sample_directions(lowest_altitude: LowestAltitude) -> List<Direction> {
  claim result.size == sample_count

  useful = fraction_above(lowest_altitude)
  List.filled_by(sample_count, index => {
    sine = 1.0 - useful + useful * (F64(index) + 0.5) / F64(sample_count)
    Direction(F64(index) * golden_angle, sine.asin().to_degrees())
  })
}

// What's seen in one direction, which is none for open sky. Of two obstacles that are equally near,
// the earlier one counts.
pub fn look(obstacles: [Obstacle], direction: Direction) -> Blocker? {
  claim (result is none)
    == every obstacle in obstacles { obstacle.shape.distance(direction) is none }
  claim if result is some(blocker) {
    any obstacle in obstacles {
      obstacle.blocker == blocker
        and obstacle.shape.distance(direction) is some(distance)
        and nothing_is_nearer(obstacles, direction, distance)
    }
  }

  var nearest: Blocker? = none, least: Distance = 0.0
  for index, obstacle in obstacles {
    invariant (nearest is none)
      == every earlier in obstacles[..index] { earlier.shape.distance(direction) is none }
    invariant nothing_is_nearer(obstacles[..index], direction, least)
    invariant nearest is none or any earlier in obstacles[..index] {
      earlier.blocker == nearest and earlier.shape.distance(direction) == least
    }

    distance = obstacle.shape.distance(direction) else continue
    if nearest is none or distance < least { (nearest, least) = (obstacle.blocker, distance) }
  }

  nearest
}

spec fn nothing_is_nearer(obstacles: [Obstacle], direction: Direction, limit: F64) -> Bool {
  every obstacle in obstacles {
    if obstacle.shape.distance(direction) is some(distance) { limit <= distance }
  }
}

pub table cover_of(sight: Blocker?) -> Cover {
  none               => :open
  some(:walls)       => :walls
  some(:roof)        => :roof
  some(:neighbor(_)) => :neighbors
  some(:mountains)   => :mountains
}

// `sights` has what's seen in each direction, and `counts` has how many there are of each cover.
pub type Survey { pub readonly sights: List<Blocker?>, counts: List<Int> }
  claim @sights.size == sample_count
  claim @counts.size == Cover.all.size
  claim every cover: Cover {
    @counts[Int(cover)] == @sights.count(sight => cover_of(sight) == cover)
  }

pub fn Survey.new(obstacles: [Obstacle], directions: [Direction]) -> Survey {
  require directions.size == sample_count
  claim every index in 0..sample_count {
    result.sights[index] == look(obstacles, directions[index])
  }

  sights = directions.map(direction => look(obstacles, direction))
  counts = Cover.all.map(cover => sights.count(sight => cover_of(sight) == cover))
  Survey { sights, counts }
}

pub fn Survey.share(self, cover: Cover) -> Percent {
  claim result.units == @sights.count(sight => cover_of(sight) == cover)

  Percent.units(@counts[Int(cover)])
}

pub fn Survey.hidden(self) -> Percent {
  claim result + @share(:open) == 100

  @share(:walls) + @share(:roof) + @share(:neighbors) + @share(:mountains)
}
