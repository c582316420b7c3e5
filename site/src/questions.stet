import widgets/dialog
import ./store

// Asks before something is lost. If the tables become unreadable meanwhile, what the question was
// about has left the screen, so it goes too, and counts as declined.
pub fn confirm_loss(title: Str, detail: Str = "", accept: Str, decline: Str? = none) -> Bool {
  await race(
    () => {
      await until store.course is none
      false
    },
    () => dialog.confirm(title, detail, accept: accept, decline: decline, is_destructive: true),
  )
}
