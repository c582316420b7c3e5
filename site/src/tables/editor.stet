// What the noun's form and the frame's form have in common.
import widgets/dialog

pub fn ask_to_save_over() -> Bool {
  await dialog.confirm(
    "Save over another tab’s change?",
    "It has been changed or deleted since you opened it. Saving replaces that with all that’s in this form, including its approval and its ticks.",
    accept: "Save over it",
    is_destructive: true,
  )
}
