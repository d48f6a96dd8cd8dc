// Escape closes a dialog, but asks first if that would lose work.
import widgets/dialog

pub helper escape_guard(has_work: Bool, on.close) {
  pub action leave() {
    skip if running

    if not has_work or await may_discard() { on.close() }
  }

  // The key is kept from the browser. After a few presses in a row, Chromium would send each one to
  // both the question and the dialog under it, and so the question would never go.
  task hear_escape {
    loop {
      await Window.wait_for_key("Escape")
      if leave.running { leave.stop() } else { leave() }
    }
  }
}

fn may_discard() -> Bool {
  await dialog.confirm(
    "Discard what you've entered?",
    detail: "Undo can't bring it back.",
    accept: "Discard",
    decline: "Keep editing",
    is_destructive: true,
  )
}
