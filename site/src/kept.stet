// One value that's saved in the browser, and what a tab does when it can't save it.
import json { Json }
import storage

// A tab keeps what it couldn't save until it can, or until another tab saves. Then what's saved
// wins, and nothing is merged.
//
// `slot` has the same key. It's only for saving, since after a failed save a slot no longer follows
// what's stored.
pub helper kept<T: Json + Copy + Owned + Equal>(
  slot: storage.slot<T>,
  key: Str,
  default: T,
  on.outside_change,
) {
  live other_tabs = storage.watch(key, on.outside_change: read_again())

  // What was stored when this tab last looked, and the last value that could be read from it.
  var text = Storage.get(:local, key)
  var saved: T = slot.value
  pub var is_unreadable = slot.is_unreadable

  var unsaved: T? = none
  pub var was_dropped = false

  pub live value: T = @unsaved else @saved
  pub live is_unsaved = @unsaved is not none

  // This takes in what another tab has saved, in case that wasn't heard.
  pub fn read_again() {
    if not read_text() { return }
    if @is_unsaved { @was_dropped = true }
    @unsaved = none
    on.outside_change()
  }

  pub fn change<R: Owned, E>(make_change: pure fn(edit T) -> R fails E) -> R fails E {
    read_again()
    var changed = copy @value
    result = make_change(edit changed)
    save(changed)
    result
  }

  pub fn save_unsaved() {
    if @is_unsaved {
      change(_ => {})
    }
  }

  pub fn dismiss() { @was_dropped = false }

  // Whether it's saved goes by what's then in storage, so a change that's undone leaves no alert.
  fn save(changed: T) {
    slot.read_again()
    slot.set(changed)
    _ = read_text()
    @unsaved = if changed == @saved { none } else { changed }
  }

  // Returns whether the text has changed.
  fn read_text() -> Bool {
    latest = Storage.get(:local, key)
    if latest == @text { return false }
    @text = latest
    found: T? = if latest is some(stored) { json.try_decode<T>(stored) } else { default }
    @is_unreadable = found is none
    if found is some(readable) { @saved = readable }
    true
  }
}
