// Everything that can get between one telescope and the sky, while the roof is open.
import vectors { vec3 }
import ./building { Building }
import ./coordinates { on_rails, vector_to }
import ./layout { Layout }
import ./rays { HalfSpace, Shape, Vector, behind }
import ./telescope { Id, Telescope }

pub type Blocker = mountains | walls | roof | neighbor(Id)
pub data Obstacle { blocker: Blocker, shape: Shape }

// The eye is at the telescope's pivot. A neighbor may be pointing anywhere, so all of its swept
// space counts, as well as its pier.
pub fn seen_from(scope: Telescope, layout: Layout) -> List<Obstacle> {
  spec pivot = vector_to(scope.pivot())
  claim result.size >= 3
  claim result[0].blocker == :walls
    and result[1].blocker == :roof
    and result[2].blocker == :mountains

  // No neighbor is left out, and nor is any pier that rises above the eye.
  claim every other in layout.telescopes {
    other.id == scope.id or lists(result, swept_space_of(other, pivot))
  }

  claim every other in layout.telescopes {
    if other.id != scope.id and other.pier().high.z > scope.pivot().z {
      lists(result, pier_of(other, pivot))
    }
  }

  // There's nothing else, so no sky is lost to something that isn't there.
  claim every index in 3..result.size {
    any other in layout.telescopes {
      identical(result[index], swept_space_of(other, pivot))
        or identical(result[index], pier_of(other, pivot))
    }
  }

  // A telescope is never in its own way.
  claim every obstacle in result { obstacle.blocker != :neighbor(scope.id) }

  (eye, room) = (vector_to(scope.pivot()), layout.room)
  far_corner = vec3(F64(room.length), F64(room.width), F64(room.wall_height))
  var obstacles: List<Obstacle> = [
    Obstacle { blocker: :walls, shape: :enclosure(-eye, far_corner - eye) },
    Obstacle { blocker: :roof, shape: :convex(open_roof(room, eye)) },
    Obstacle { blocker: :mountains, shape: :skyline(layout.skyline) },
  ]

  for other in layout.telescopes {
    if other.id == scope.id { continue }
    obstacles.push(swept_space_of(other, eye))

    // Lines of sight only climb, so they pass over a pier that's no taller than this one.
    if other.pier_height > scope.pier_height { obstacles.push(pier_of(other, eye)) }
  }

  obstacles
}

spec fn lists(obstacles: [Obstacle], wanted: Obstacle) -> Bool {
  any obstacle in obstacles { identical(obstacle, wanted) }
}

fn swept_space_of(other: Telescope, eye: Vector) -> Obstacle {
  Obstacle {
    blocker: :neighbor(other.id),
    shape: :ball(vector_to(other.pivot()) - eye, F64(other.reach())),
  }
}

fn pier_of(other: Telescope, eye: Vector) -> Obstacle {
  pier = other.pier()
  sides = rays.sides_of_box(vector_to(pier.low) - eye, vector_to(pier.high) - eye)
  Obstacle { blocker: :neighbor(other.id), shape: :convex(sides) }
}

// The roof is hollow, but a line that climbs into it can't get out, so it hides as much as a solid
// prism would.
fn open_roof(room: Building, eye: Vector) -> List<HalfSpace> {
  (span, eaves) = (F64(room.span()), F64(room.wall_height))
  pitch = 2.0 * F64(room.peak_rise) / span
  origin = on_rails(room, 0.0, 0.0, 0.0)
  along = on_rails(room, 1.0, 0.0, 0.0) - origin
  across = on_rails(room, 0.0, 1.0, 0.0) - origin
  up = vec3(0.0, 0.0, 1.0)
  near_corner = on_rails(room, F64(room.travel()), 0.0, eaves) - eye
  far_corner = near_corner + along * F64(room.run()) + across * span
  [
    behind(near_corner, -up),
    behind(near_corner, -along),
    behind(far_corner, along),
    // The slopes of a flat roof never come down to its eaves, so those are bounds of their own.
    behind(near_corner, -across),
    behind(far_corner, across),
    behind(near_corner, up - across * pitch),
    behind(far_corner, up + across * pitch),
  ]
}
