// Follows a star across the sky, to say how long a telescope can watch it.
import ./rays { Direction }
import ./sky
import ./surroundings { Obstacle }

// The stars go round once in 23 hours and 56 minutes.
const minutes_per_turn = 1436

pub table Target  | label: Str         | declination: F64 {
  galactic_center | "Galactic center"  | -29.0
  omega_centauri  | "Omega Centauri"   | -47.5
  orion_nebula    | "Orion Nebula"     | -5.4
  pleiades        | "Pleiades"         | 24.1
  andromeda       | "Andromeda Galaxy" | 41.3
  bodes_galaxy    | "Bode's Galaxy"    | 69.1
  polaris         | "Polaris"          | 89.3
}

pub data Minute { direction: Direction, is_in_view: Bool }

// Each minute that the target spends above level, in order, by day or by night.
pub fn passage(target: Target, latitude: F64, obstacles: [Obstacle]) -> List<Minute> {
  var minutes = List<Minute>()
  for minute in 0..minutes_per_turn {
    hour_angle = 360.0 * (F64(minute) + 0.5) / F64(minutes_per_turn) - 180.0
    direction = position(target.declination, latitude, hour_angle)
    if direction.altitude > 0.0 {
      minutes.push(Minute { direction, is_in_view: sky.look(obstacles, direction) is none })
    }
  }

  minutes
}

// The angles are in degrees, and the hour angle is how far west of the meridian the star has
// turned.
fn position(declination: F64, latitude: F64, hour_angle: F64) -> Direction {
  (star, site, turn) = (declination.to_radians(), latitude.to_radians(), hour_angle.to_radians())
  east = -star.cos() * turn.sin()
  north = star.sin() * site.cos() - star.cos() * turn.cos() * site.sin()
  up = star.sin() * site.sin() + star.cos() * turn.cos() * site.cos()
  Direction(east.atan2(north).to_degrees(), up.atan2(east.hypot(north)).to_degrees())
}

test "a star on the equator rises in the east, and is highest in the south" {
  (rising, highest) = (position(0.0, 30.0, -90.0), position(0.0, 30.0, 0.0))
  expect rising.azimuth.round() == 90.0 and rising.altitude.round() == 0.0
  expect highest.azimuth.round() == 180.0 and highest.altitude.round() == 60.0
}
