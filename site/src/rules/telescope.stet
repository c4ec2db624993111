// A telescope is a tube that turns about its middle, on top of a square pier.
import json { Json }
import ./old_telescope { TelescopeV1 }
import ./solids { Ball, Block, Place, Point, Radius }

pub const most_telescopes = 8
pub const pier_half_width = 15

pub const lowest_pier = 40
pub const highest_pier = 400
pub const shortest_tube = 30
pub const longest_tube = 400
pub const thinnest_tube = 6
pub const thickest_tube = 120
pub const longest_extension = 100
pub const longest_name = 24

// An id also picks a telescope's letter and color.
pub type Id = Int where 0 <= it < most_telescopes
pub type Name = Text where 1 <= it.char_count() <= longest_name
pub type Position = Int where 0 <= it <= 3000
pub type PierHeight = Int where lowest_pier <= it <= highest_pier
pub type TubeLength = Int where shortest_tube <= it <= longest_tube
pub type TubeWidth = Int where thinnest_tube <= it <= thickest_tube
pub type Extension = Int where 0 <= it <= longest_extension

// Where the front of a parked tube points.
pub table Parking | label: Str {
  north           | "North"
  south           | "South"
  east            | "East"
  west            | "West"
  upright         | "Upright"
}

pub Parking is Json

// Lengths are in centimeters. The pier's height is measured to the point that the tube turns about.
pub data Telescope {
  key id: Id,
  name: Name,
  x: Position,
  y: Position,
  pier_height: PierHeight = 140,
  tube_length: TubeLength = 120,
  tube_width: TubeWidth = 30,
  parking: Parking = :north,
  // These lengthen the front and the back of the tube, at its full width.
  dew_shield: Extension = 0,
  camera: Extension = 0,
}

pub Telescope is Json {
  version = 2
  fn upgrade(take old: TelescopeV1) -> Telescope { old.upgraded() }
}

pub fn Telescope.letter(self) -> Text { "{Char(u8('A' + @id))}" }

pub fn Telescope.pivot(self) -> Point { Point { x: @x, y: @y, z: @pier_height } }

// How far the farthest point of anything that moves is from the pivot, rounded up.
pub fn Telescope.reach(self) -> Radius {
  // That's on the rim of one of the tube's ends. These are in half centimeters.
  spec front = @tube_length + 2 * @dew_shield
  spec back = @tube_length + 2 * @camera
  spec farthest_squared = max(front * front, back * back) + @tube_width * @tube_width
  claim 4 * (result - 1) * (result - 1) < farthest_squared <= 4 * result * result

  along = @tube_length + 2 * max(@dew_shield, @camera)
  (along * along + @tube_width * @tube_width - 1).isqrt() / 2 + 1
}

// All the space that the tube can swing through. It may point anywhere, even down, as it does when
// a clutch slips.
pub fn Telescope.swept_space(self) -> Ball {
  claim result.center == Point { x: @x, y: @y, z: @pier_height }
  claim 4 * result.radius * result.radius >= @tube_length * @tube_length + @tube_width * @tube_width
  claim result.radius == @reach()

  Ball { center: @pivot(), radius: @reach() }
}

pub fn Telescope.pier(self) -> Block {
  // It's 30 cm square, and goes from the floor to the pivot.
  claim result.low == Point { x: @x - 15, y: @y - 15, z: 0 }
  claim result.high == Point { x: @x + 15, y: @y + 15, z: @pier_height }

  girth = (-pier_half_width, pier_half_width)
  @block(girth, girth, (-@pier_height, 0))
}

// The box round the parked tube, with its dew shield and its camera.
pub fn Telescope.parked_tube(self) -> Block {
  (half_length, half_width) = (@tube_length.ceil_div(2), @tube_width.ceil_div(2))
  (front, back) = (half_length + @dew_shield, half_length + @camera)
  girth = (-half_width, half_width)
  match @parking {
    :north => @block(girth, (-back, front), girth)
    :south => @block(girth, (-front, back), girth)
    :east => @block((-back, front), girth, girth)
    :west => @block((-front, back), girth, girth)
    :upright => @block(girth, girth, (-back, front))
  }
}

// The smallest box round the pier and all the parked parts.
pub fn Telescope.parked(self) -> Block {
  claim every place: Place {
    if @covers_when_parked(place) { result.covers(place) }
  }

  // Each side is within half a centimeter of the pier or a part, and so is the top.
  claim 0 <= 2 * (result.high.y - @y) - @extent(:north) <= 1
  claim 0 <= 2 * (@y - result.low.y) - @extent(:south) <= 1
  claim 0 <= 2 * (result.high.x - @x) - @extent(:east) <= 1
  claim 0 <= 2 * (@x - result.low.x) - @extent(:west) <= 1
  claim 0 <= 2 * (result.high.z - @pier_height) - @extent(:upright) <= 1

  @pier().joined(@parked_tube())
}

// How many half centimeters the pier and the parked parts go from the pivot, in one direction.
spec fn Telescope.extent(self, way: Parking) -> Int {
  tube = match (@parking, way) {
    _ if @parking == way => @tube_length + 2 * @dew_shield
    (:north, :south) | (:south, :north) | (:east, :west) | (:west, :east) =>
      @tube_length + 2 * @camera
    else => Int(@tube_width)
  }

  if way == :upright { tube } else { max(30, tube) }
}

// Whether a place is in the pier or in a parked part.
pub spec fn Telescope.covers_when_parked(self, place: Place) -> Bool {
  @pier().covers(place) or @tube_covers(place)
}

// The parked tube is one cylinder, from the back of its camera to the front of its dew shield.
spec fn Telescope.tube_covers(self, place: Place) -> Bool {
  (pivot, parts) = (@pivot().in_parts(place.parts), place.parts)
  (east, north, up) = (place.x - pivot.x, place.y - pivot.y, place.z - pivot.z)
  (ahead, first, second) = match @parking {
    :north => (north, east, up)
    :south => (-north, east, up)
    :east => (east, north, up)
    :west => (-east, north, up)
    :upright => (up, east, north)
  }

  -(@tube_length + 2 * @camera) * parts <= 2 * ahead <= (@tube_length + 2 * @dew_shield) * parts
    and 4 * (first * first + second * second) <= (@tube_width * parts) * (@tube_width * parts)
}

// A box that goes between these distances from the pivot.
fn Telescope.block(self, east: (Int, Int), north: (Int, Int), up: (Int, Int)) -> Block {
  Block {
    low: Point { x: @x + east.0, y: @y + north.0, z: @pier_height + up.0 },
    high: Point { x: @x + east.1, y: @y + north.1, z: @pier_height + up.1 },
  }
}

proof fn a_disk_fits_its_square(first: Int, second: Int, width: Int) {
  require width >= 0
  claim if 4 * (first * first + second * second) <= width * width {
    -width <= 2 * first <= width and -width <= 2 * second <= width
  }
}
