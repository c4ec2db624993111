// A model of the observatory, which can be turned round.
import extra/gestures
import ../planner
import ../rolling
import ../rules/ridge
import ../views/drawing
import ./backdrop { Backdrop }
import ./camera { Camera, height, width }
import ./scene { Scene }

const degrees_per_pixel = 0.4
const degrees_per_key = 15.0

var heading = 17.0
var pointers = gestures.Pointers.new()

pub view Viewer() {
  live lens = Camera(planner.current.room, @heading)

  <section class="panel viewer">
    <svg
      class="drawing"
      viewBox="0 0 {width} {height}"
      role="application"
      aria-label="Model of the observatory"
      tabindex="0"
      on.pointerdown={@pointers.press(event)}
      on.pointermove={
        if @pointers.move(event) is some(motion) { @heading += motion.dx * degrees_per_pixel }
      }
      on.pointerup={@pointers.lift(event)}
      on.pointercancel={@pointers.cancel(event)}
      on.keydown={
        if drawing.take_arrow(event) is some((right, _)) {
          @heading += F64(right) * degrees_per_key
        }
      }
    >
      <radialGradient id="sheen" fx="0.35" fy="0.3">
        <stop offset="0.65" stop-color="white" stop-opacity="0"/>
        <stop offset="1" stop-color="white" stop-opacity="0.16"/>
      </radialGradient>
      <Backdrop heading={@heading}/>
      <Scene lens={@lens}/>
    </svg>
    <footer>
      <button class="small" on.click={rolling.toggle()}>
        if rolling.is_closing { "Open the roof" } else { "Close the roof" }
      </button>
      <p role="status" class.struck={rolling.struck is not none}>{rolling.status}</p>
      <p class="hint facing">
        "Facing {ridge.point_names[ridge.nearest_point(@heading)]}. Drag to turn."
      </p>
    </footer>
  </section>
}
