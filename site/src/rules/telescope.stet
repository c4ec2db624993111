// A telescope is a tube that turns about its middle, on top of a square pier.
import json { Json }
import ./old_telescope { TelescopeV1 }
import ./solids { Ball, Block, Place, Point, Radius }

pub const most_telescopes = 8
pub const pier_half_width = 15

pub const lowest_pier = 40
pub const highest_pier = 400
pub const shortest_tube = 30
pub const longest_tube = 400
pub const thinnest_tube = 6
pub const thickest_tube = 120
pub const longest_name = 24

// An id also picks a telescope's letter and color.
pub type Id = Int where 0 <= it < most_telescopes
pub type Name = Text where 1 <= it.char_count() <= longest_name
pub type Position = Int where 0 <= it <= 3000
pub type PierHeight = Int where lowest_pier <= it <= highest_pier
pub type TubeLength = Int where shortest_tube <= it <= longest_tube
pub type TubeWidth = Int where thinnest_tube <= it <= thickest_tube

// Where the front of a parked tube points.
pub table Parking | label: Str {
  north           | "North"
  south           | "South"
  east            | "East"
  west            | "West"
  upright         | "Upright"
}

pub Parking is Json

// Lengths are in centimeters. The pier's height is measured to the point that the tube turns about.
pub data Telescope {
  key id: Id,
  name: Name,
  x: Position,
  y: Position,
  pier_height: PierHeight = 140,
  tube_length: TubeLength = 120,
  tube_width: TubeWidth = 30,
  parking: Parking = :north,
}

pub Telescope is Json {
  version = 2
  fn upgrade(take old: TelescopeV1) -> Telescope { old.upgraded() }
}

pub fn Telescope.letter(self) -> Text { "{Char(u8('A' + @id))}" }

pub fn Telescope.pivot(self) -> Point { Point { x: @x, y: @y, z: @pier_height } }

// How far the rim of the tube's end is from the pivot, rounded up.
pub fn Telescope.reach(self) -> Radius {
  spec diagonal_squared = @tube_length * @tube_length + @tube_width * @tube_width
  claim 4 * (result - 1) * (result - 1) < diagonal_squared <= 4 * result * result

  (@tube_length * @tube_length + @tube_width * @tube_width - 1).isqrt() / 2 + 1
}

// All the space that the tube can swing through. It may point anywhere, even down, as it does when
// a clutch slips.
pub fn Telescope.swept_space(self) -> Ball {
  claim result.center == Point { x: @x, y: @y, z: @pier_height }
  claim 4 * result.radius * result.radius >= @tube_length * @tube_length + @tube_width * @tube_width
  claim result.radius == @reach()

  Ball { center: @pivot(), radius: @reach() }
}

pub fn Telescope.pier(self) -> Block {
  // It's 30 cm square, and goes from the floor to the pivot.
  claim result.low == Point { x: @x - 15, y: @y - 15, z: 0 }
  claim result.high == Point { x: @x + 15, y: @y + 15, z: @pier_height }

  @column(pier_half_width, pier_half_width, 0)
}

// The smallest box round the pier and the parked tube.
pub fn Telescope.parked(self) -> Block {
  claim every place: Place {
    if @covers_when_parked(place) { result.covers(place) }
  } by {
    pivot = @pivot().in_parts(place.parts)
    a_disk_fits_its_square(place.x - pivot.x, place.y - pivot.y, @tube_width * place.parts)
    a_disk_fits_its_square(place.x - pivot.x, place.z - pivot.z, @tube_width * place.parts)
    a_disk_fits_its_square(place.y - pivot.y, place.z - pivot.z, @tube_width * place.parts)
    mul_monotonic(@tube_length, 2 * @tube_length.ceil_div(2), place.parts)
    mul_monotonic(@tube_width, 2 * @tube_width.ceil_div(2), place.parts)
  }

  // Each side is within half a centimeter of the pier or the tube, and so is the top.
  spec east = max(30, if @parking is :east | :west { Int(@tube_length) } else { @tube_width })
  spec north = max(30, if @parking is :north | :south { Int(@tube_length) } else { @tube_width })
  spec up = if @parking == :upright { Int(@tube_length) } else { @tube_width }
  claim 2 * max(result.high.x - @x, @x - result.low.x) <= east + 1
  claim 2 * max(result.high.y - @y, @y - result.low.y) <= north + 1
  claim 2 * (result.high.z - @pier_height) <= up + 1

  (half_length, half_width) = (@tube_length.ceil_div(2), @tube_width.ceil_div(2))
  girth = max(half_width, pier_half_width)
  match @parking {
    :north | :south => @column(girth, half_length, half_width)
    :east | :west => @column(half_length, girth, half_width)
    :upright => @column(girth, girth, half_length)
  }
}

// Whether a place is in the pier or in the parked tube, which is a cylinder.
pub spec fn Telescope.covers_when_parked(self, place: Place) -> Bool {
  pivot = @pivot().in_parts(place.parts)
  (length, width) = (@tube_length * place.parts, @tube_width * place.parts)
  (east, north, up) = (place.x - pivot.x, place.y - pivot.y, place.z - pivot.z)
  (along, off_axis_squared) = match @parking {
    :north | :south => (north, east * east + up * up)
    :east | :west => (east, north * north + up * up)
    :upright => (up, east * east + north * north)
  }

  @pier().covers(place)
    or (-length <= 2 * along <= length and 4 * off_axis_squared <= width * width)
}

// A box that reaches this far each way from the pivot, and on down to the floor.
fn Telescope.column(self, half_x: Int, half_y: Int, half_z: Int) -> Block {
  Block {
    low: Point { x: @x - half_x, y: @y - half_y, z: min(0, @pier_height - half_z) },
    high: Point { x: @x + half_x, y: @y + half_y, z: @pier_height + half_z },
  }
}

proof fn a_disk_fits_its_square(first: Int, second: Int, width: Int) {
  require width >= 0
  claim if 4 * (first * first + second * second) <= width * width {
    -width <= 2 * first <= width and -width <= 2 * second <= width
  }
}
