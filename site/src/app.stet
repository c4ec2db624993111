// A floor planner for several telescopes that share a roll-off roof.
import widgets/dialog
import widgets/toasts
import widgets/tooltips
import ./commands
import ./example
import ./model/viewer { Viewer }
import ./planner/dragging
import ./planner/history
import ./planner/replacing
import ./planner/store
import ./views/checks { Checks, Verdict }
import ./views/editor { Editor }
import ./views/roster { Roster }
import ./views/sheet { Sheet }
import ./views/sky_panel { SkyPanel }
import ./views/toolbar { Toolbar }
import ./views/tracking { TargetPanel }

// Nobody's work is replaced unless they've agreed to it.
claim before replacing.replace_layout(plan, _) {
  example.would_lose_work(next: plan) returned false or dialog.confirm returned true
}

// The layout is saved only as a step of its history, so no edit can get past Undo.
claim never uses Storage.set except [history.commit, history.undo_step, history.redo_step]

var shows_sheet = false

view Page() {
  <div
    class="app dark"
    on.pointerup={dragging.release(event)}
    on.pointercancel={dragging.drop()}
    on.keydown={commands.press(event)}
  >
    <header class="top-bar">
      <h1>"Telescopes Under One Roof"</h1>
      <Verdict/>
      <div class="row actions">
        <Toolbar/>
        <button
          class="primary"
          on.click={
            dragging.drop()
            @shows_sheet = not @shows_sheet
          }
        >
          if @shows_sheet { "Back to the planner" } else { "Final sheet" }
        </button>
      </div>
    </header>
    if store.is_unreadable {
      <p class="alert warning">
        "The layout that this browser kept couldn't be read, so this is the example."
      </p>
    }
    if @shows_sheet { <Sheet/> } else { <Workbench/> }
    <dialog.ConfirmDialog/>
    <toasts.ToastList/>
    <tooltips.Tooltips/>
  </div>
}

view Workbench() {
  <main class="workbench">
    <div class="column telescopes">
      <p class="lead">
        "Place the piers so that no tube can swing into another. Raise one to win back some sky, "
        "but not so far that the roof can't roll shut."
      </p>
      <Roster/>
      <section class="panel checks"><h2>"Checks"</h2><Checks/></section>
    </div>
    <div class="column drawings">
      <Viewer/>
      <Editor/>
    </div>
    <div class="column sky"><SkyPanel/><TargetPanel/></div>
  </main>
}
