// One value that's saved in the browser, and what a tab does when it can't save it.
import json { Json }
import storage

// What the page has to tell her about a saved value.
pub data Status {
  is_unreadable: Bool,
  // This tab has changes that it couldn't save.
  is_unsaved: Bool,
  // It had some until another tab saved, and she hasn't dismissed that notice.
  was_dropped: Bool,
}

// A tab keeps what it couldn't save until it can, or until another tab saves. Then what's saved
// wins, and nothing is merged.
pub helper kept<T: Json + Copy + Owned + Equal>(key: Str, default: T, on.outside_change) {
  // The slot is only for saving, since after a failed save it no longer follows what's stored. The
  // page has its own alerts for a failed save, which can't be dismissed.
  live slot = storage.slot(key, default, shows_notice: false)
  live other_tabs = storage.watch(key, on.outside_change: catch_up())

  // What was stored when this tab last looked, and the last value that could be read from it.
  var text = Storage.get(:local, key)
  var saved: T = @slot.value
  var is_unreadable = @slot.is_unreadable

  var unsaved: T? = none
  var was_dropped = false

  pub live value: T = @unsaved else @saved

  pub live status = Status {
    is_unreadable: @is_unreadable,
    is_unsaved: @unsaved is not none,
    was_dropped: @was_dropped,
  }

  // This takes in what another tab has saved, in place of anything that's unsaved here.
  pub fn catch_up() {
    if not read_text() { return }
    if @unsaved is not none { @was_dropped = true }
    @unsaved = none
    on.outside_change()
  }

  pub fn change<R: Owned, E>(make_change: pure fn(edit T) -> R fails E) -> R fails E {
    catch_up()
    var changed = copy @value
    result = make_change(edit changed)
    save(changed)
    result
  }

  pub fn save_unsaved() {
    if @unsaved is not none {
      change(_ => {})
    }
  }

  // Unlike `change`, this keeps nothing that it can't store, and returns false. The default needs
  // no text, so it can be restored when storage is full.
  pub fn replace_unreadable(replacement: T) -> Bool {
    unreadable = Storage.get(:local, key)
    encoded: Text? = if replacement == default { none } else { json.encode(replacement) }
    if not Storage.set(:local, key, encoded) { return false }

    // The old text is kept where a slot would keep it, if there's room.
    _ = Storage.set(:local, "{key}.unread", unreadable)
    catch_up()

    // She has chosen this over any changes that the damage dropped.
    dismiss_dropped()
    not @is_unreadable
  }

  pub fn dismiss_dropped() { @was_dropped = false }

  // Whether it's saved goes by what's then in storage, so a change that's undone leaves no alert.
  fn save(changed: T) {
    @slot.read_again()
    @slot.set(changed)
    _ = read_text()
    @unsaved = if changed == @saved { none } else { changed }
  }

  // Returns whether the text has changed.
  fn read_text() -> Bool {
    latest = Storage.get(:local, key)
    if latest == @text { return false }
    @text = latest
    found: T? = if latest is some(stored) { json.try_decode<T>(stored) } else { default }
    @is_unreadable = found is none
    if found is some(readable) { @saved = readable }
    true
  }
}
