// A target's path over the sky chart, and how long the selected telescope can see it.
import ../chart
import ../observing
import ../planner
import ../planner/selection
import ../rules/layout { pole_latitude }
import ../rules/ridge { Degrees }
import ../rules/targets { Target }
import ../wording
import ./number_field { NumberField }

var target = Target.galactic_center

live latitude: Degrees = planner.current.latitude
live passage = targets.passage(@target, F64(@latitude), observing.obstacles)

fn hours(minutes: Int) -> Text { "{minutes / 60} h {(minutes % 60).zero_pad(2)} min" }

pub view Track() {
  for is_in_view in [true, false] {
    minutes = @passage.filter(minute => minute.is_in_view == is_in_view)
    <path
      class="track"
      class.in-view={is_in_view}
      d={minutes.map(minute => chart.dot_for(minute.direction).stroke).join("")}
    />
  }
}

pub view TargetPanel() {
  scope = selection.current else return

  <section class="panel">
    <div class="fields">
      <label>
        "Trace the path of"
        <select value={edit @target}>
          for choice in Target.all { <option value={choice.name}>{choice.label}</option> }
        </select>
      </label>
      <label>
        "Latitude, ° north"
        // A phone's keypad for decimals may have no minus.
        <NumberField
          number={@latitude}
          unit={:degrees}
          least={-pole_latitude}
          most={pole_latitude}
          if_unreadable="Enter a latitude to a tenth of a degree, where south is negative, such as -30.2."
          if_outside="Enter a latitude from -{pole_latitude}° to {pole_latitude}°."
          inputmode="text"
          on.enter={planner.apply(:latitude(value))}
        />
      </label>
    </div>
    <p class="watch">
      if @passage.is_empty() {
        "It never rises here."
      } else {
        "It's up for {hours(@passage.size)} a day, and {wording.label(scope, planner.current)} has a clear line to it for "
        <strong>{hours(@passage.count(minute => minute.is_in_view))}</strong>
        "."
      }
    </p>
  </section>
}
