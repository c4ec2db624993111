// The one layout that the browser keeps, which all its tabs share.
import json
import storage
import widgets/toasts
import ../example
import ../rules/layout { Layout }
import ./dragging
import ./history
import ./replacing

const storage_key = "layout"

live slot = storage.slot(storage_key, example.high_valley(), on.outside_change: follow_other_tab())

pub live saved = @slot.value
pub live is_unreadable = @slot.is_unreadable

// A tab that was frozen hasn't heard what others saved meanwhile, and mustn't write over that. It
// catches up instead, and this returns false.
pub fn save(plan: Layout) -> ignorable Bool {
  seen = copy @saved
  is_saved = @slot.change(newest => {
    // Storage that's been wiped reads as the example, which is nobody's work.
    if newest != seen and newest != example.high_valley() { return false }
    newest = plan
    true
  })

  if not is_saved {
    follow_other_tab()
    toasts.show(
      "Another tab has changed the layout, and this is its version. Try again.",
      kind: :warning,
    )
  }

  is_saved
}

// What's in the browser's storage now, whether or not this tab has heard of it.
pub fn newest_text() -> Text? { Storage.get(:local, storage_key) }

// Whether another tab has saved since `newest_text` gave this, without this tab's hearing of it.
pub fn is_behind_since(earlier: Text?) -> Bool {
  newest = newest_text()
  newest != earlier and newest != json.encode(@saved)
}

pub fn catch_up() {
  @slot.read_again()
  follow_other_tab()
}

// Finishing a drag, undoing a step or saying yes would now erase what the other tab did.
fn follow_other_tab() {
  dragging.drop()
  history.forget()
  replacing.withdraw_question()
}
