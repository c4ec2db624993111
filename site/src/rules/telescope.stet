// A telescope is a tube on a mount, which turns about a pivot at the top of a square pier.
part proofs/telescope

import json { Json }
import ./building { longest_wall }
import ./old_telescope { TelescopeV1 }
import ./solids { Ball, Block, Place, Point, Radius }

pub const most_telescopes = 8
pub const pier_half_width = 15
pub const counterweight_half_width = 10

// A saddle is drawn no wider than the thinnest tube, so it's inside whatever is checked.
pub const saddle_half_width = thinnest_tube / 2

pub const lowest_pier = 40
pub const highest_pier = 400
pub const shortest_tube = 30
pub const longest_tube = 400
pub const thinnest_tube = 6
pub const thickest_tube = 120
pub const longest_extension = 100
pub const tallest_mount = 100
pub const shortest_saddle = 10
pub const longest_saddle = 60
pub const shortest_counterweight = 20
pub const longest_counterweight = 120
pub const longest_name = 24

// An id also picks a telescope's letter and color.
pub type Id = Int where 0 <= it < most_telescopes
pub type Name = Text where 1 <= it.char_count() <= longest_name
pub type Position = Int where 0 <= it <= longest_wall
pub type PierHeight = Int where lowest_pier <= it <= highest_pier
pub type TubeLength = Int where shortest_tube <= it <= longest_tube
pub type TubeWidth = Int where thinnest_tube <= it <= thickest_tube
pub type Extension = Int where 0 <= it <= longest_extension
pub type MountHeight = Int where 0 <= it <= tallest_mount
pub type Saddle = Int where shortest_saddle <= it <= longest_saddle
pub type Counterweight = Int where shortest_counterweight <= it <= longest_counterweight

// Where the front of a parked tube points.
pub table Parking | label: Str {
  north           | "North"
  south           | "South"
  east            | "East"
  west            | "West"
  upright         | "Upright"
}

pub Parking is Json

// A fork holds the bare tube's middle at the pivot. A German mount holds it to one side, opposite a
// counterweight.
pub table Mount | label: Str {
  fork          | "Fork"
  german        | "German"
}

pub Mount is Json

// A German mount parks with its shaft running east to west, and its tube is square to that.
pub fn Mount.can_park(self, parking: Parking) -> Bool {
  self == :fork or parking is :north | :south | :upright
}

pub table TubeSide | label: Str {
  east             | "East side"
  west             | "West side"
}

pub TubeSide is Json

// The parts that are drawn. A fork has only the first two.
pub type Part = pier | tube | saddle | counterweight

// Lengths are in centimeters. The pier's height is measured to the pivot.
pub data Telescope {
  key id: Id,
  name: Name,
  x: Position,
  y: Position,
  pier_height: PierHeight = 140,
  tube_length: TubeLength = 120,
  tube_width: TubeWidth = 30,
  parking: Parking = :north,
  // These lengthen the front and the back of the tube, at its full width.
  dew_shield: Extension = 0,
  camera: Extension = 0,
  mount: Mount = :fork,
  // This is the part of the pier's height that's above the concrete.
  mount_height: MountHeight = 0,
  // The rest count only for a German mount. The saddle goes from the pivot to the tube's near side,
  // and the counterweight from the pivot to its shaft's far end.
  saddle: Saddle = 20,
  counterweight: Counterweight = 50,
  tube_side: TubeSide = :east,
} where mount.can_park(parking)

pub Telescope is Json {
  version = 2
  fn upgrade(take old: TelescopeV1) -> Telescope { old.upgraded() }
}

pub fn Telescope.letter(self) -> Text { "{Char(u8('A' + @id))}" }

pub fn Telescope.pivot(self) -> Point { Point { x: @x, y: @y, z: @pier_height } }

// This is below zero if the pier is too low for its mount.
pub fn Telescope.concrete(self) -> Int { @pier_height - @mount_height }

pub fn Telescope.is_too_low(self) -> Bool {
  claim result == (@pier_height < @mount_height)

  @concrete() < 0
}

pub fn Telescope.put_on(self, mount: Mount) -> Telescope {
  spec must_turn = mount == :german and @parking is :east | :west
  claim result == Telescope { ..self, mount, parking: if must_turn { :north } else { @parking } }

  Telescope { ..self, mount, parking: if mount.can_park(@parking) { @parking } else { :north } }
}

// How far the farthest point of anything that moves is from the pivot, rounded up.
pub fn Telescope.reach(self) -> Radius {
  // That's on the rim of one of the tube's ends, or the counterweight's. These are in half
  // centimeters.
  spec front = @tube_length + 2 * @dew_shield
  spec back = @tube_length + 2 * @camera
  spec far_side = if @mount == :german { 2 * @saddle + 2 * @tube_width } else { Int(@tube_width) }
  spec weight = if @mount == :german { 4 * @counterweight * @counterweight + 20 * 20 } else { 0 }
  spec farthest_squared = max(max(front * front, back * back) + far_side * far_side, weight)
  claim 4 * (result - 1) * (result - 1) < farthest_squared <= 4 * result * result

  along = @tube_length + 2 * max(@dew_shield, @camera)
  match @mount {
    :fork => half_diagonal(along, @tube_width)
    :german => max(
      half_diagonal(along, 2 * (@saddle + @tube_width)),
      half_diagonal(2 * @counterweight, 2 * counterweight_half_width),
    )
  }
}

// This rounds up.
fn half_diagonal(length: Int, width: Int) -> Int {
  require length > 0 and width > 0
  claim result > 0
  claim 4 * (result - 1) * (result - 1) < length * length + width * width <= 4 * result * result

  (length * length + width * width - 1).isqrt() / 2 + 1
}

// All the space that the parts can swing through. The tube may point anywhere, even down, as it
// does when a clutch slips.
pub fn Telescope.swept_space(self) -> Ball {
  claim result.center == Point { x: @x, y: @y, z: @pier_height }
  claim result.radius == @reach()

  Ball { center: @pivot(), radius: @reach() }
}

pub fn Telescope.pier(self) -> Block {
  // It's 30 cm square, and goes from the floor to the pivot.
  claim result.low == Point { x: @x - 15, y: @y - 15, z: 0 }
  claim result.high == Point { x: @x + 15, y: @y + 15, z: @pier_height }

  girth = (-pier_half_width, pier_half_width)
  @block(girth, girth, (-@pier_height, 0))
}

// The box round the parked tube, with its dew shield and its camera.
pub fn Telescope.parked_tube(self) -> Block {
  (half_length, half_width) = (@tube_length.ceil_div(2), @tube_width.ceil_div(2))
  (front, back) = (half_length + @dew_shield, half_length + @camera)
  girth = (-half_width, half_width)
  west_to_east = match (@mount, @tube_side) {
    (:fork, _) => girth
    (:german, :east) => (Int(@saddle), @saddle + @tube_width)
    (:german, :west) => (-@saddle - @tube_width, -@saddle)
  }

  match @parking {
    :north => @block(west_to_east, (-back, front), girth)
    :south => @block(west_to_east, (-front, back), girth)
    :east => @block((-back, front), girth, girth)
    :west => @block((-front, back), girth, girth)
    :upright => @block(west_to_east, girth, (-back, front))
  }
}

// The box round the parked counterweight, if there is one.
pub fn Telescope.parked_counterweight(self) -> Block? {
  girth = (-counterweight_half_width, counterweight_half_width)
  match (@mount, @tube_side) {
    (:fork, _) => none
    (:german, :east) => @block((-@counterweight, 0), girth, girth)
    (:german, :west) => @block((0, @counterweight), girth, girth)
  }
}

// The box round the parked saddle, if there is one.
pub fn Telescope.parked_saddle(self) -> Block? {
  girth = (-saddle_half_width, saddle_half_width)
  match (@mount, @tube_side) {
    (:fork, _) => none
    (:german, :east) => @block((0, @saddle), girth, girth)
    (:german, :west) => @block((-@saddle, 0), girth, girth)
  }
}

// The box round each part that the parked telescope has.
pub fn Telescope.parked_parts(self) -> List<(Part, Block)> {
  var boxes: List<(Part, Block)> = [(:pier, @pier()), (:tube, @parked_tube())]
  if @parked_saddle() is some(saddle) { boxes.push((:saddle, saddle)) }
  if @parked_counterweight() is some(weight) { boxes.push((:counterweight, weight)) }
  boxes
}

// The smallest box round the pier and all the parked parts.
pub fn Telescope.parked(self) -> Block {
  claim every place: Place {
    if @covers_when_parked(place) { result.covers(place) }
  } by {
    if @tube_covers(place) { the_tube_is_in_its_box(self, place) }
    if @counterweight_covers(place) { the_counterweight_is_in_its_box(self, place) }
  }

  // Each side is within half a centimeter of the pier or a part, and so is the top.
  claim 0 <= 2 * (result.high.y - @y) - @extent(:north) <= 1
  claim 0 <= 2 * (@y - result.low.y) - @extent(:south) <= 1
  claim 0 <= 2 * (result.high.x - @x) - @extent(:east) <= 1
  claim 0 <= 2 * (@x - result.low.x) - @extent(:west) <= 1
  claim 0 <= 2 * (result.high.z - @pier_height) - @extent(:upright) <= 1

  box = @pier().joined(@parked_tube())
  if @parked_counterweight() is some(weight) { box.joined(weight) } else { box }
}

// How many half centimeters the pier and the parked parts go from the pivot, in one direction.
spec fn Telescope.extent(self, way: Parking) -> Int {
  tube = match (@parking, way) {
    _ if @parking == way => @tube_length + 2 * @dew_shield
    (:north, :south) | (:south, :north) | (:east, :west) | (:west, :east) =>
      @tube_length + 2 * @camera
    else => Int(@tube_width)
  }

  parts = match (@mount, @tube_side, way) {
    (:fork, _, _) => tube
    (:german, :east, :east) | (:german, :west, :west) => 2 * (@saddle + @tube_width)
    (:german, _, :east | :west) => 2 * @counterweight
    (:german, _, _) => max(20, tube)
  }

  if way == :upright { parts } else { max(30, parts) }
}

// Whether a place is in the pier or in a parked part.
pub spec fn Telescope.covers_when_parked(self, place: Place) -> Bool {
  @pier().covers(place) or @tube_covers(place) or @counterweight_covers(place)
}

// The parked tube is one cylinder, from the back of its camera to the front of its dew shield.
pub spec fn Telescope.tube_covers(self, place: Place) -> Bool {
  (ahead, first, second) = @from_tubes_middle(place)
  (parts, width) = (place.parts, @tube_width * place.parts)
  -(@tube_length + 2 * @camera) * parts <= ahead <= (@tube_length + 2 * @dew_shield) * parts
    and first * first + second * second <= width * width
}

// Twice the way from the bare tube's middle to a place: toward the front, and then square to that.
spec fn Telescope.from_tubes_middle(self, place: Place) -> (Int, Int, Int) {
  (pivot, parts) = (@pivot().in_parts(place.parts), place.parts)
  aside = if @mount == :german { 2 * @saddle + @tube_width } else { 0 }
  east = 2 * (place.x - pivot.x) - (if @tube_side == :east { aside } else { -aside }) * parts
  (north, up) = (2 * (place.y - pivot.y), 2 * (place.z - pivot.z))
  match @parking {
    :north => (north, east, up)
    :south => (-north, east, up)
    :east => (east, north, up)
    :west => (-east, north, up)
    :upright => (up, east, north)
  }
}

// The parked counterweight is a level cylinder that's 20 cm across, on the other side of the pivot.
pub spec fn Telescope.counterweight_covers(self, place: Place) -> Bool {
  (pivot, parts) = (@pivot().in_parts(place.parts), place.parts)
  outward = if @tube_side == :east { pivot.x - place.x } else { place.x - pivot.x }
  (north, up) = (place.y - pivot.y, place.z - pivot.z)
  @mount == :german
    and 0 <= outward <= @counterweight * parts
    and north * north + up * up <= (10 * parts) * (10 * parts)
}

// A box that goes between these distances from the pivot.
fn Telescope.block(self, east: (Int, Int), north: (Int, Int), up: (Int, Int)) -> Block {
  Block {
    low: Point { x: @x + east.0, y: @y + north.0, z: @pier_height + up.0 },
    high: Point { x: @x + east.1, y: @y + north.1, z: @pier_height + up.1 },
  }
}

// However a telescope points, its tube and its counterweight are in its swept space. They turn
// about the pivot, so each place in them stays as far from that as it is when they're parked.
pub proof fn no_part_leaves_the_swept_space(scope: Telescope, parked: Place, turned: Place) {
  require scope.tube_covers(parked) or scope.counterweight_covers(parked)
  require turned.parts == parked.parts
  require scope.from_pivot_squared(turned) == scope.from_pivot_squared(parked)
  claim scope.swept_space().covers(turned)

  if scope.tube_covers(parked) {
    the_tube_is_within_reach(scope, parked)
  } else {
    the_counterweight_is_within_reach(scope, parked)
  }
}

pub spec fn Telescope.from_pivot_squared(self, place: Place) -> Int {
  pivot = @pivot().in_parts(place.parts)
  (east, north, up) = (place.x - pivot.x, place.y - pivot.y, place.z - pivot.z)
  east * east + north * north + up * up
}
