// What the telescopes see, and where the person has aimed them.
import ./planner
import ./planner/selection
import ./rules/layout { Layout }
import ./rules/rays { Direction }
import ./rules/sky { Survey }
import ./rules/surroundings
import ./rules/telescope { Telescope }

// This is a value of its own, so that other edits don't have the directions worked out again.
pub live lowest_altitude = planner.settled.lowest_altitude
pub live directions = sky.sample_directions(@lowest_altitude)

pub live obstacles =
  selection.current.map(scope => surroundings.seen_from(scope, planner.current)) else []

pub live selected_survey = Survey(@obstacles, @directions)

pub var aim = Direction(245.0, 50.0)

pub fn aim_at(direction: Direction) { @aim = direction }

pub fn survey(scope: Telescope, plan: Layout) -> Survey {
  Survey(surroundings.seen_from(scope, plan), @directions)
}
