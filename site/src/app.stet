// A floor planner for several telescopes that share a roll-off roof.
import widgets/toasts
import ./planner
import ./views/checks { Checks, Verdict }
import ./views/floor_plan { FloorPlan }
import ./views/roster { Roster }
import ./views/sky_panel { SkyPanel }

view Page() {
  <div
    class="app dark"
    on.pointerup={planner.release(event)}
    on.pointercancel={planner.cancel_drag()}
    on.keydown.escape={planner.cancel_drag()}
  >
    <header class="top-bar">
      <h1>"Telescopes Under One Roof"</h1>
      <Verdict/>
    </header>
    <Workbench/>
    <toasts.ToastList/>
  </div>
}

view Workbench() {
  <main class="workbench">
    <div class="column telescopes">
      <Roster/>
      <section class="panel"><h2>"Checks"</h2><Checks/></section>
    </div>
    <div class="column drawings">
      <section class="panel"><FloorPlan/></section>
    </div>
    <div class="column sky"><SkyPanel/></div>
  </main>
}
