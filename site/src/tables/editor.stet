// What the noun's form and the frame's form have in common.
import router
import widgets/dialog
import ../questions { confirm_loss }

// The dialog round a form. Once she has changed anything in it, every way out but its own buttons
// asks first.
pub view Editor(label: Str, children: view(), on.close) {
  var is_changed = false

  task guard_changes {
    run while @is_changed

    await router.ask_before_leaving("Leave without saving?")
  }

  action ask_to_close() {
    skip if running

    if not @is_changed
        or await confirm_loss(
          "Discard your changes?",
          accept: "Discard them",
          decline: "Keep editing",
        ) {
      await on.close()
    }
  }

  <dialog.AlertDialog
    aria-label={label}
    class="wide-dialog"
    on.input={@is_changed = true}
    on.close={ask_to_close()}
  >
    children()
  </dialog.AlertDialog>
}

pub fn ask_to_save_over() -> Bool {
  await confirm_loss(
    "Save over another tab’s change?",
    "It has been changed or deleted since you opened it. Saving replaces that with all that’s in this form, including its approval and its ticks.",
    accept: "Save over it",
  )
}
