// What's saved in the browser: the teacher's tables, and the learner's progress.
import json { Json }
import storage
import ./practice/session
import ./rules/course { Course }
import ./rules/record { Record }
import ./rules/rounds { Rounds }
import ./rules/starter_course { starter_course }

pub data Learner is Json { record: Record = Record(), rounds: Rounds = Rounds() }

// The page has its own alert for a failed save of the tables, which can't be dismissed.
live tables = storage.slot("tables", starter_course(), shows_notice: false)

// After a failed save, `tables` no longer follows what's stored. This never saves, so it always
// does.
live stored_tables = storage.slot("tables", starter_course())

// When she has been practicing in another tab, the exercise that's showing here may not apply.
live learner = storage.slot("learner", Learner {}, on.outside_change: session.deal())

// This is none while the saved tables can't be read. Nothing may stand in for them, since it could
// have a sentence that the teacher has withdrawn.
pub live course: Course? = if @stored_tables.is_unreadable { none } else { @tables.value }

pub live concords = @course?.concords
pub live record = @learner.value.record
pub live rounds = @learner.value.rounds
pub live are_tables_unsaved = @tables.has_failed
pub live is_progress_unreadable = @learner.is_unreadable

// Even a press that saves nothing shows a tab that its tables have been damaged.
task read_tables_after_each_press {
  loop {
    await Window.wait_for(["click", "keyup"])

    // A click's form is sent afterward, and mustn't find that its exercise has been replaced.
    await sleep(0s)
    _ = can_read_tables()
  }
}

// This reads them afresh, since a tab doesn't always hear when they change.
pub fn can_read_tables() -> Bool {
  @tables.read_again()
  @stored_tables.read_again()
  @course is not none
}

pub fn read_learner_again() { @learner.read_again() }

// This does nothing while the tables can't be read, and nor do the next two.
pub fn change_tables<E>(make_change: pure fn(edit Course) fails E) fails E {
  if can_read_tables() { @tables.change(make_change) }
}

pub fn change_learner<R: Owned>(make_change: pure fn(edit Learner) -> R) -> ignorable R? {
  if can_read_tables() { @learner.change(make_change) } else { none }
}

pub fn forget_learner() {
  if can_read_tables() { @learner.set(Learner {}) }
}

// This is the only way to replace tables that can't be read.
pub fn replace_tables(replacement: Course) {
  if can_read_tables() { return @tables.set(replacement) }

  // A slot saves nothing if it already holds these tables, as it may from before the damage. The
  // starter needs no text, so it can be restored when storage is full.
  unreadable = Storage.get(:local, "tables")
  text: Text? = if replacement == starter_course() { none } else { json.encode(replacement) }
  if not Storage.set(:local, "tables", text) { return }

  // The old text is kept where a slot would keep it, if there's room.
  _ = Storage.set(:local, "tables.unread", unreadable)
  if @tables.has_failed { @tables.set(replacement) }
}
