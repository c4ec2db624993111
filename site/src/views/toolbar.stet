// Undo, and the buttons that act on the whole layout.
import browser
import icons { Icon }
import json
import uploads
import widgets/toasts
import ../example
import ../planner
import ../planner/history
import ../planner/replacing
import ../rules/layout_file

action open_file(file: File) {
  queue if running

  if await Files.read_text(file) is some(text) and layout_file.parse(text) is some(plan) {
    replacing.offer_layout(
      plan,
      "Open this file?",
      "Opened the layout. Undo brings back the last one.",
    )
  } else {
    toasts.show("That file isn't a layout that this page can read.", kind: :error)
  }
}

fn save_file() {
  Files.download(File([json.encode(planner.settled)], "observatory.json"))
}

fn restore_example() {
  replacing.offer_layout(
    example.high_valley(),
    "Reset to the example?",
    "This is the example layout.",
  )
}

pub view Toolbar() {
  // No button here can get round the claim on `replace_layout`, in app.stet.
  claim never uses Storage.set except [
    replacing.replace_layout,
    history.undo_step,
    history.redo_step,
  ]

  <div class="row" style.gap="0">
    <button
      class="ghost icon"
      aria-label="Undo"
      data-tip="Undo"
      disabled={not history.can_undo}
      on.click={history.undo_step()}
    >
      <Icon name={icons.undo_2}/>
    </button>
    <button
      class="ghost icon"
      aria-label="Redo"
      data-tip="Redo"
      disabled={not history.can_redo}
      on.click={history.redo_step()}
    >
      <Icon name={icons.redo_2}/>
    </button>
    <uploads.FileButton
      class="ghost"
      data-tip="Open a saved layout"
      accept=".json"
      multiple={false}
      on.files={for file in value { open_file(file) }}
    >
      "Open"
    </uploads.FileButton>
    <button class="ghost" data-tip="Save this layout as a file" on.click={save_file()}>
      "Save"
    </button>
    <button
      class="ghost"
      data-tip="Go back to the example. You can undo this."
      on.click={restore_example()}
    >
      "Reset"
    </button>
  </div>
}
