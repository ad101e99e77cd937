// The dialog round every form. A stray click, key or reload doesn't throw away what's been typed.
import router
import widgets/dialog

// `entries` is all that the form's fields hold.
pub view FormDialog<T: Copy + Equal + Owned>(title: Str, entries: T, on.close, children: view()) {
  var at_first = copy entries
  live is_changed = entries != @at_first

  task guard_reload {
    run while @is_changed

    await router.ask_before_leaving("Discard what you've typed?")
  }

  action close_by_escape() {
    skip if running

    is_sure = not @is_changed
      or await dialog.confirm(
        "Discard what you've typed?",
        accept: "Discard",
        decline: "Keep editing",
        is_destructive: true,
      )
    if is_sure { await on.close() }
  }

  <dialog.AlertDialog aria-label={title} on.close={close_by_escape()}>
    <h2>{title}</h2>
    children()
  </dialog.AlertDialog>
}

// Why a form's last press saved nothing. It's empty until one has been refused.
pub view Problem(message: Str) {
  if not message.is_empty() { <p class="danger" role="alert">{message}</p> }
}
