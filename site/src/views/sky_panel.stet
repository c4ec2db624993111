// The selected telescope's sky chart, and the shares that it adds up to.
import vectors { vec2 }
import ../chart
import ../observing
import ../planner
import ../planner/selection
import ../rules/layout { lowest_altitude_limit }
import ../rules/rays { Direction }
import ../rules/sky { Cover }
import ../wording
import ./drawing
import ./number_field { NumberField }
import ./sky_chart { GrayNote, SkyChart }
import ./tracking { Track }

const degrees_per_key = 5.0

fn aim_by_pointer(event: PointerEvent) {
  from_middle = vec2(event.x - event.width / 2.0, event.y - event.height / 2.0)
  observing.aim_at(chart.direction_at(from_middle * (sky_chart.size / event.width)))
}

fn aim_by_key(event: KeyEvent) {
  (right, up) = drawing.take_arrow(event) else return
  step = if event.shift { 1.0 } else { degrees_per_key }
  altitude = (observing.aim.altitude + F64(up) * step).clamp(0.0, 90.0)
  observing.aim_at(Direction(observing.aim.azimuth + F64(right) * step, altitude))
}

type WholeDegrees = Decimal(0)

const altitude_refusal = "Enter a whole number of degrees from 0 to {lowest_altitude_limit}."

pub view SkyPanel() {
  <section class="panel">
    if selection.current is some(scope) {
      <header>
        <h2>"The sky from {wording.label(scope, planner.current)}"</h2>
        <p class="hidden-share scope-{scope.id}">
          <strong>"{observing.selected_survey.hidden()}%"</strong>" hidden"
          if wording.which_sky(observing.lowest_altitude) is some(words) { <span>" {words}"</span> }
        </p>
      </header>
      <SkyChart
        survey={observing.selected_survey}
        class="aimable"
        role="application"
        aria-label="Sky chart"
        tabindex="0"
        on.pointerdown={aim_by_pointer(event)}
        on.pointermove={aim_by_pointer(event)}
        on.keydown={aim_by_key(event)}
      >
        <Track/>
        <Crosshair/>
      </SkyChart>
      <Reading/>
      <Shares/>
      <p class="hint">
        "Point at the chart to aim the telescopes. The middle is straight up, and each direction "
        "has the color of the nearest thing that blocks it."
      </p>
    } else {
      <p class="empty">"Add a telescope to see its sky."</p>
    }
    <LowestAltitudeField/>
    if selection.current is not none { <GrayNote/> }
  </section>
}

view LowestAltitudeField() {
  <label class="lowest-altitude">
    "Lowest useful altitude"
    <span class="input">
      <NumberField
        number={WholeDegrees.units(observing.lowest_altitude)}
        unit={:degrees}
        least={0}
        most={lowest_altitude_limit}
        if_unreadable={altitude_refusal}
        if_outside={altitude_refusal}
        aria-label="Lowest useful altitude"
        on.enter={planner.apply(:lowest_altitude(value.units))}
      />
      <span>"°"</span>
    </span>
  </label>
}

view Crosshair() {
  <g class="crosshair" transform="translate({chart.coordinates(chart.spot_of(observing.aim))})">
    <circle r="7"/>
    <path d="M-12 0h8M4 0h8M0 -12v8M0 4v8"/>
  </g>
}

view Reading() {
  sight = sky.look(observing.obstacles, observing.aim)

  <p class="reading" aria-live="polite">
    "{wording.direction(observing.aim)}: "<strong>{wording.sight(sight, planner.current)}</strong>
  </p>
}

view Shares() {
  <ul class="shares">
    for cover in Cover.all {
      share = observing.selected_survey.share(cover)
      <li class="cover-{cover.name}">
        <span class="swatch"></span>
        <span class="cover">{cover.label}</span>
        <span class="bar"><span style.width="{F64(share)}%"></span></span>
        <span class="number">"{share}%"</span>
      </li>
    }
  </ul>
}
