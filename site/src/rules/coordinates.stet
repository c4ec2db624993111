// Turns the layout's measurements into vectors, for the lines of sight and for the drawings.
import vectors { vec3 }
import ./building { Building }
import ./rays { Vector }
import ./solids { Point }

pub fn vector_to(point: Point) -> Vector { vec3(F64(point.x), F64(point.y), F64(point.z)) }

// `along` is measured the way that the roof rolls, from the wall that it rolls away from, and
// `across` is measured from the south or the west wall.
pub fn on_rails(room: Building, along: F64, across: F64, height: F64) -> Vector {
  match room.rolls_to {
    :north => vec3(across, along, height)
    :east => vec3(along, across, height)
    :south => vec3(across, F64(room.width) - along, height)
    :west => vec3(F64(room.length) - along, across, height)
  }
}
