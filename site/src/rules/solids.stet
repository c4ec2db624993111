// The shapes that collisions are judged by. They're in whole centimeters, so nothing is rounded.
// x runs east, y runs north and z runs up, from the southwest corner of the floor.
part proofs/solids

// A kilometer each way holds any building, and keeps the squares of distances small.
pub type Centimeters = Int where -100_000 <= it <= 100_000
pub type Radius = Centimeters where it >= 0

pub data Point { x: Centimeters, y: Centimeters, z: Centimeters }
pub data Ball { center: Point, radius: Radius }

// A box whose sides face the four compass points.
pub data Block { low: Point, high: Point }
  where low.x <= high.x and low.y <= high.y and low.z <= high.z

// A place that needn't be on the grid of centimeters. Its coordinates count the `parts` that a
// centimeter is cut into, and there's no limit to how fine those are.
pub spec data Place { x: Int, y: Int, z: Int, parts: Int } where parts > 0

pub spec fn Point.in_parts(self, parts: Int) -> Place {
  require parts > 0

  Place { x: @x * parts, y: @y * parts, z: @z * parts, parts }
}

pub fn Point.distance_squared(self, other: Point) -> Int {
  (east, north, up) = (other.x - @x, other.y - @y, other.z - @z)
  east * east + north * north + up * up
}

// A shape includes its surface, so two that only touch still meet.
pub fn Ball.holds(self, point: Point) -> Bool {
  @center.distance_squared(point) <= @radius * @radius
}

pub fn Block.holds(self, point: Point) -> Bool {
  @low.x <= point.x <= @high.x and @low.y <= point.y <= @high.y and @low.z <= point.z <= @high.z
}

pub spec fn Ball.covers(self, place: Place) -> Bool {
  offset = step(@center.in_parts(place.parts), place)
  dot(offset, offset) <= (@radius * place.parts) * (@radius * place.parts)
}

pub spec fn Block.covers(self, place: Place) -> Bool {
  (low, high) = (@low.in_parts(place.parts), @high.in_parts(place.parts))
  low.x <= place.x <= high.x and low.y <= place.y <= high.y and low.z <= place.z <= high.z
}

pub fn Ball.meets(self, other: Ball) -> Bool {
  claim result == any place: Place { @covers(place) and other.covers(place) }

  reach = @radius + other.radius
  is_near = @center.distance_squared(other.center) <= reach * reach
  prove every place: Place {
    if @covers(place) and other.covers(place) { is_near }
  } by {
    overlapping_balls_are_near(self, other, place)
  }

  proof if is_near { near_balls_overlap(self, other) }

  is_near
}

pub fn Ball.meets_block(self, block: Block) -> Bool {
  claim result == any point: Point { @holds(point) and block.holds(point) }
  claim result == any place: Place { @covers(place) and block.covers(place) }

  nearest = block.nearest_to(@center)
  prove block.covers(nearest.in_parts(1)) and @covers(nearest.in_parts(1)) == @holds(nearest)
  prove every place: Place {
    if @covers(place) and block.covers(place) { @holds(nearest) }
  } by {
    an_overlap_includes_the_nearest_point(self, block, place)
  }

  @holds(nearest)
}

pub fn Block.meets(self, other: Block) -> Bool {
  claim result == any place: Place { @covers(place) and other.covers(place) }

  // If they share anything, this is its lowest corner.
  corner = Point {
    x: max(@low.x, other.low.x),
    y: max(@low.y, other.low.y),
    z: max(@low.z, other.low.z),
  }

  prove @covers(corner.in_parts(1)) == @holds(corner)
    and other.covers(corner.in_parts(1)) == other.holds(corner)
  @holds(corner) and other.holds(corner)
}

// The smallest box round both.
pub fn Block.joined(self, other: Block) -> Block {
  claim every place: Place {
    if @covers(place) or other.covers(place) { result.covers(place) }
  }

  (low, high) = (other.low, other.high)
  Block {
    low: Point { x: min(@low.x, low.x), y: min(@low.y, low.y), z: min(@low.z, low.z) },
    high: Point { x: max(@high.x, high.x), y: max(@high.y, high.y), z: max(@high.z, high.z) },
  }
}

fn Block.nearest_to(self, target: Point) -> Point {
  claim @holds(result)
  claim every point: Point {
    if @holds(point) {
      target.distance_squared(result) <= target.distance_squared(point)
    }
  }

  nearest = Point {
    x: target.x.clamp(@low.x, @high.x),
    y: target.y.clamp(@low.y, @high.y),
    z: target.z.clamp(@low.z, @high.z),
  }

  prove every point: Point {
    if @holds(point) {
      target.distance_squared(nearest) <= target.distance_squared(point)
    }
  } by {
    squares_keep_order(nearest.x - target.x, point.x - target.x)
    squares_keep_order(nearest.y - target.y, point.y - target.y)
    squares_keep_order(nearest.z - target.z, point.z - target.z)
  }

  nearest
}

spec data Step { x: Int, y: Int, z: Int }

spec fn step(from: Place, to: Place) -> Step {
  Step { x: to.x - from.x, y: to.y - from.y, z: to.z - from.z }
}

spec fn dot(a: Step, b: Step) -> Int { a.x * b.x + a.y * b.y + a.z * b.z }
