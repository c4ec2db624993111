// Each way that a control can change one thing in a layout.
import ./building { Building }
import ./layout { LowestAltitude, Latitude, Layout }
import ./ridge { CompassPoint, Height }
import ./telescope { Id, Telescope }

pub type Change =
  // This adds a telescope, or replaces the one that has its id.
  | telescope(Telescope)
  | removal(Id)
  | room(Building)
  | ridge(CompassPoint, Height)
  | latitude(Latitude)
  | lowest_altitude(LowestAltitude)

pub fn Change.applied_to(self, take plan: Layout) -> Layout {
  match self {
    :telescope(scope) => plan.put(scope)
    :removal(id) => plan.remove(id)
    :room(room) => plan.rebuild(room)
    :ridge(point, height) => plan.skyline.heights[point] = height
    :latitude(latitude) => plan.latitude = latitude
    :lowest_altitude(altitude) => plan.lowest_altitude = altitude
  }

  plan
}
