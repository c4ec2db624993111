// Reset and Open, which put a whole other layout in the place of this one.
import widgets/dialog
import widgets/toasts
import ../example
import ../planner
import ../rules/layout { Layout }
import ./history
import ./store

var is_asking = false

// This asks first if any work would be lost.
pub action offer_layout(plan: Layout, question: Text, notice: Text) {
  queue if running

  if example.would_lose_work(planner.settled, plan) {
    asked_about = store.newest_text()
    @is_asking = true
    agreed = await dialog.confirm(
      question,
      detail: "The present layout will be replaced. Save keeps a copy of it, so cancel and press that first if you want one.",
      accept: "Replace",
      is_destructive: true,
    )

    // A tab that was frozen may not have heard of a change yet. A save of its own doesn't count,
    // since a field hands over its entry when the question takes the focus.
    if agreed and store.is_behind_since(asked_about) { return store.catch_up() }
    @is_asking = false
    if not agreed { return }
  }

  replace_layout(plan, notice)
}

fn replace_layout(plan: Layout, notice: Str) {
  if history.commit(plan) { toasts.show(notice) }
}

// Takes back the question, if there is one, because another tab has changed what it was about.
pub fn withdraw_question() {
  if not @is_asking { return }
  @is_asking = false

  // The person is likely to be in the other tab, so this stays until it's dismissed.
  toasts.show(
    "Another tab changed the layout while you were being asked, so nothing was replaced.",
    kind: :warning,
    duration: 0s,
  )
  offer_layout.stop()
}
