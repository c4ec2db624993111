// The shapes that collisions are judged by. They're in whole centimeters, so nothing is rounded.
// x runs east, y runs north and z runs up, from the southwest corner of the floor.

// A kilometer each way holds any building, and keeps the squares of distances small.
pub type Centimeters = Int where -100_000 <= it <= 100_000
pub type Radius = Centimeters where it >= 0

pub data Point { x: Centimeters, y: Centimeters, z: Centimeters }
pub data Ball { center: Point, radius: Radius }

// A box whose sides face the four compass points.
pub data Block { low: Point, high: Point }
  where low.x <= high.x and low.y <= high.y and low.z <= high.z

pub fn Point.distance_squared(self, other: Point) -> Int {
  (east, north, up) = (other.x - @x, other.y - @y, other.z - @z)
  east * east + north * north + up * up
}

// A shape includes its surface, so two that only touch still meet.
pub fn Ball.holds(self, point: Point) -> Bool {
  @center.distance_squared(point) <= @radius * @radius
}

pub fn Block.holds(self, point: Point) -> Bool {
  @low.x <= point.x <= @high.x and @low.y <= point.y <= @high.y and @low.z <= point.z <= @high.z
}

pub fn Ball.meets(self, other: Ball) -> Bool {
  claim every point: Point {
    if @holds(point) and other.holds(point) { result }
  }

  reach = @radius + other.radius
  is_near = @center.distance_squared(other.center) <= reach * reach
  prove every point: Point {
    if @holds(point) and other.holds(point) { is_near }
  } by {
    if @holds(point) and other.holds(point) {
      triangle_inequality(step(@center, point), step(point, other.center), @radius, other.radius)
    }
  }

  is_near
}

pub fn Ball.meets_block(self, block: Block) -> Bool {
  claim result == any point: Point { @holds(point) and block.holds(point) }

  @holds(block.nearest_to(@center))
}

fn Block.nearest_to(self, target: Point) -> Point {
  claim @holds(result)
  claim every point: Point {
    if @holds(point) {
      target.distance_squared(result) <= target.distance_squared(point)
    }
  }

  nearest = Point {
    x: target.x.clamp(@low.x, @high.x),
    y: target.y.clamp(@low.y, @high.y),
    z: target.z.clamp(@low.z, @high.z),
  }

  prove every point: Point {
    if @holds(point) {
      target.distance_squared(nearest) <= target.distance_squared(point)
    }
  } by {
    squares_keep_order(nearest.x - target.x, point.x - target.x)
    squares_keep_order(nearest.y - target.y, point.y - target.y)
    squares_keep_order(nearest.z - target.z, point.z - target.z)
  }

  nearest
}

proof fn squares_keep_order(small: Int, large: Int) {
  require 0 <= small <= large or large <= small <= 0
  claim small * small <= large * large
}

spec data Step { x: Int, y: Int, z: Int }

spec fn step(from: Point, to: Point) -> Step {
  Step { x: to.x - from.x, y: to.y - from.y, z: to.z - from.z }
}

spec fn dot(a: Step, b: Step) -> Int { a.x * b.x + a.y * b.y + a.z * b.z }

// A step of at most `first` and then one of at most `second` go no further than their sum.
proof fn triangle_inequality(a: Step, b: Step, first: Int, second: Int) {
  require first >= 0 and dot(a, a) <= first * first
  require second >= 0 and dot(b, b) <= second * second
  claim dot(a, a) + 2 * dot(a, b) + dot(b, b) <= (first + second) * (first + second)

  // This is Cauchy and Schwarz's inequality, by way of Lagrange's identity.
  cross = Step { x: a.y * b.z - a.z * b.y, y: a.z * b.x - a.x * b.z, z: a.x * b.y - a.y * b.x }
  prove dot(a, b) * dot(a, b) + dot(cross, cross) == dot(a, a) * dot(b, b)
  prove dot(cross, cross) >= 0
  prove dot(a, a) * dot(b, b) <= (first * second) * (first * second)
  prove dot(a, b) <= first * second
}
