// Escape closes a dialog, but asks first if that would lose work.
import widgets/dialog

pub helper escape_guard(has_work: Bool, on.close) {
  pub var is_asking = false

  pub fn leave() {
    if has_work { @is_asking = true } else { on.close() }
  }

  // The question goes when this stops, as it does if the dialog closes for some other reason.
  task ask {
    run while @is_asking

    if await may_discard() { on.close() }
    @is_asking = false
  }

  // The key is kept from the browser. After a few presses in a row, Chromium would send each one to
  // both the question and the dialog under it, and so the question would never go.
  task hear_escape {
    loop {
      await Window.wait_for_key("Escape")
      if @is_asking { @is_asking = false } else { leave() }
    }
  }
}

fn may_discard() -> Bool {
  await dialog.confirm(
    "Discard what you've entered?",
    detail: "Undo can't bring it back.",
    accept: "Discard",
    decline: "Keep editing",
    is_destructive: true,
  )
}
