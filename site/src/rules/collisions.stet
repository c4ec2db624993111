// Finds everything that a swinging tube could strike.
import ./building { Building, Side }
import ./solids { Ball, Place }
import ./telescope { Id, Telescope }

// What a tube can strike. What blocks its view is an `Obstacle`, in surroundings.stet.
pub type Hazard = tube(Id) | pier(Id) | wall(Side) | floor

// Whether a place is in a wall or the floor, or beyond it.
pub spec fn is_in_part(part: Hazard, room: Building, place: Place) -> Bool {
  match part {
    :wall(:north) => place.y >= room.width * place.parts
    :wall(:east) => place.x >= room.length * place.parts
    :wall(:south) => place.y <= 0
    :wall(:west) => place.x <= 0
    :floor => place.z <= 0
    :tube(_) | :pier(_) => false
  }
}

pub spec fn reaches(swept: Ball, part: Hazard, room: Building) -> Bool {
  any place: Place { swept.covers(place) and is_in_part(part, room, place) }
}

// Two tubes that could strike each other are each in the other's list.
pub fn within_reach(scope: Telescope, telescopes: [Telescope], room: Building) -> List<Hazard> {
  // A neighbor is flagged exactly when its swept space or its pier meets this swept space.
  claim every id: Id {
    result.has(:tube(id)) == any other in telescopes {
      other.id == id and id != scope.id and scope.swept_space().meets(other.swept_space())
    }
  }

  claim every id: Id {
    result.has(:pier(id)) == any other in telescopes {
      other.id == id and id != scope.id and scope.swept_space().meets_block(other.pier())
    }
  }

  claim every part: Hazard {
    if part is :wall(_) | :floor { result.has(part) == reaches(scope.swept_space(), part, room) }
  }

  swept = scope.swept_space()
  tubes = telescopes.filter(other => other.id != scope.id and swept.meets(other.swept_space()))
  piers = telescopes.filter(other => other.id != scope.id and swept.meets_block(other.pier()))
  found = tubes.map(other => Hazard.tube(other.id))
    + piers.map(other => Hazard.pier(other.id))
    + parts_of_room(swept, room)

  // Only the second of those lists has any piers.
  prove every id: Id {
    found.has(:pier(id)) == any other in piers { other.id == id }
  }

  found
}

// A wall counts as if it went up forever, since the rails and the open roof lie above and beyond
// it.
fn parts_of_room(swept: Ball, room: Building) -> List<Hazard> {
  claim every part in result { part is :wall(_) | :floor }
  claim every part: Hazard { result.has(part) == reaches(swept, part, room) }

  proof the_radius_decides(swept, room)
  (center, radius) = (swept.center, swept.radius)
  var parts = List<Hazard>()
  if center.y + radius >= room.width { parts.push(:wall(:north)) }
  if center.x + radius >= room.length { parts.push(:wall(:east)) }
  if center.y <= radius { parts.push(:wall(:south)) }
  if center.x <= radius { parts.push(:wall(:west)) }
  if center.z <= radius { parts.push(:floor) }
  parts
}

proof fn the_radius_decides(swept: Ball, room: Building) {
  claim reaches(swept, :wall(:north), room) == (swept.center.y + swept.radius >= room.width)
  claim reaches(swept, :wall(:east), room) == (swept.center.x + swept.radius >= room.length)
  claim reaches(swept, :wall(:south), room) == (swept.center.y <= swept.radius)
  claim reaches(swept, :wall(:west), room) == (swept.center.x <= swept.radius)
  claim reaches(swept, :floor, room) == (swept.center.z <= swept.radius)

  (center, radius) = (swept.center.in_parts(1), swept.radius)
  prove swept.covers(Place { ..center, y: center.y + radius })
  prove swept.covers(Place { ..center, x: center.x + radius })
  prove swept.covers(Place { ..center, y: center.y - radius })
  prove swept.covers(Place { ..center, x: center.x - radius })
  prove swept.covers(Place { ..center, z: center.z - radius })
  prove every place: Place {
    if swept.covers(place) {
      (center.y + radius >= room.width or place.y < room.width * place.parts)
        and (center.x + radius >= room.length or place.x < room.length * place.parts)
        and (center.y <= radius or place.y > 0)
        and (center.x <= radius or place.x > 0)
        and (center.z <= radius or place.z > 0)
    }
  } by {
    solids.a_ball_is_within_its_radius(swept, place)
  }
}

// If nothing is flagged, wherever the tube can get to is inside the room, and belongs to no
// neighbor.
pub proof fn an_unflagged_tube_strikes_nothing(
  scope: Telescope,
  telescopes: [Telescope],
  room: Building,
  place: Place,
) {
  require within_reach(scope, telescopes, room).is_empty() and scope.swept_space().covers(place)
  claim 0 < place.x < room.length * place.parts and 0 < place.y < room.width * place.parts
  claim 0 < place.z
  claim every other in telescopes {
    other.id == scope.id or not (other.swept_space().covers(place) or other.pier().covers(place))
  }

  solids.a_ball_is_within_its_radius(scope.swept_space(), place)
  prove parts_of_room(scope.swept_space(), room).is_empty()
}
