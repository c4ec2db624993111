// A trial run of the roof. The telescopes park, and then it rolls until it's shut or strikes one.
import ./model/pose { Pose }
import ./observing
import ./planner
import ./rules/telescope { Telescope }
import ./wording

const parking_seconds = 1.0
const rolling_seconds = 3.0

pub var is_closing = false

// How far a closing has got, in seconds. Opening the roof plays it backward.
var playhead = 0.0

live travel = planner.current.room.travel()
live in_the_way = planner.current.first_struck()
live last_shift = planner.current.roof_stops_at()
live end = parking_seconds + rolling_seconds * F64(@travel - @last_shift) / F64(@travel)

// The layout can change while the roof is shut. The roof then goes back to where it would have
// stuck.
live elapsed = min(@playhead, @end)
live goal = if @is_closing { @end } else { 0.0 }

pub live shift = F64(@travel) * (1.0 - max(0.0, @elapsed - parking_seconds) / rolling_seconds)
pub live is_observing = @elapsed == 0.0
pub live struck = if @is_closing and @elapsed == @end { @in_the_way } else { none }

pub live status = if @elapsed != @goal {
  if @is_closing { "Closing…" } else { "Opening…" }
} else if @is_closing {
  wording.trial_outcome(planner.current)
} else {
  "The roof is open."
}

pub fn toggle() { @is_closing = not @is_closing }

task roll {
  run while @playhead != @goal

  var last_frame = await Window.next_frame()
  loop {
    now = await Window.next_frame()
    seconds = min(now - last_frame, 250.0) / 1000.0
    last_frame = now
    @playhead = @goal.clamp(@elapsed - seconds, @elapsed + seconds)
  }
}

pub fn pose_of(scope: Telescope) -> Pose {
  Pose(scope, observing.aim, F64(planner.current.latitude), min(1.0, @elapsed / parking_seconds))
}
