// The keyboard shortcuts that work anywhere on the page.
import widgets/shortcuts { Command }
import ./planner/dragging
import ./planner/history

type Action = undo | redo

const commands: List<Command<Action>> = [
  Command { id: :undo, label: "Undo", keys: "mod+z" },
  Command { id: :redo, label: "Redo", keys: "mod+shift+z" },
]

var listener = shortcuts.Listener()

pub fn press(event: KeyEvent) {
  // Escape isn't a shortcut, since menus need it too.
  if event.key == "Escape" { dragging.drop() }
  chosen = @listener.press(event, commands) else return
  match chosen {
    :undo => history.undo_step()
    :redo => history.redo_step()
  }
}
