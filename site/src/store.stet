// What's saved in the browser: the teacher's tables, and the learner's progress.
import json { Json }
import storage
import ./kept { kept }
import ./practice/session
import ./rules/course { Course }
import ./rules/record { Record }
import ./rules/rounds { Rounds }
import ./rules/starter_course { starter_course }

pub data Learner is Json { record: Record = Record(), rounds: Rounds = Rounds() }

// The page has its own alerts for a failed save, which can't be dismissed.
live tables_slot = storage.slot("tables", starter_course(), shows_notice: false)
live learner_slot = storage.slot("learner", Learner {}, shows_notice: false)

live tables = kept(@tables_slot, "tables", starter_course())

// When she has been practicing in another tab, the exercise that's showing here may not apply.
live learner = kept(@learner_slot, "learner", Learner {}, on.outside_change: session.deal())

// This is none while the saved tables can't be read. Nothing may stand in for them, since it could
// have a sentence that the teacher has withdrawn.
pub live course: Course? = if @tables.is_unreadable { none } else { @tables.value }

pub live concords = @course?.concords
pub live record = @learner.value.record
pub live rounds = @learner.value.rounds
pub live are_tables_unsaved = @tables.is_unsaved
pub live were_tables_dropped = @tables.was_dropped
pub live is_progress_unsaved = @learner.is_unsaved
pub live was_progress_dropped = @learner.was_dropped
pub live is_progress_unreadable = @learner.is_unreadable

// Even a press that saves nothing shows a tab that its tables have been damaged, or that another
// tab's save has taken the place of its unsaved changes.
task read_after_each_press {
  loop {
    await Window.wait_for(["click", "keyup"])

    // A click's form is sent afterward, and mustn't find that its exercise has been replaced.
    await sleep(0s)
    _ = can_read_tables()
    if @learner.is_unsaved { read_learner_again() }
  }
}

// This reads them afresh, since a tab doesn't always hear when they change.
pub fn can_read_tables() -> Bool {
  @tables.read_again()
  @course is not none
}

pub fn read_learner_again() { @learner.read_again() }

pub fn dismiss_dropped_tables() { @tables.dismiss() }

pub fn dismiss_dropped_progress() { @learner.dismiss() }

// This does nothing while the tables can't be read, and nor do the next two. A change of either
// kind also saves what's unsaved of the other, if there's room.
pub fn change_tables<E>(make_change: pure fn(edit Course) fails E) fails E {
  if not can_read_tables() { return }
  @tables.change(make_change)
  @learner.save_unsaved()
}

pub fn change_learner<R: Owned>(make_change: pure fn(edit Learner) -> R) -> ignorable R? {
  if not can_read_tables() { return none }
  result = @learner.change(make_change)
  @tables.save_unsaved()
  result
}

pub fn forget_learner() { change_learner(learner => learner = Learner {}) }

// This is the only way to replace tables that can't be read.
pub fn replace_tables(replacement: Course) {
  if can_read_tables() { return change_tables(course => course = replacement) }

  // Tables that can't be stored mustn't stand in for these as an unsaved change. The starter needs
  // no text, so it can be restored when storage is full.
  unreadable = Storage.get(:local, "tables")
  text: Text? = if replacement == starter_course() { none } else { json.encode(replacement) }
  if not Storage.set(:local, "tables", text) { return }

  // The old text is kept where a slot would keep it, if there's room.
  _ = Storage.set(:local, "tables.unread", unreadable)
  @tables.read_again()

  // She has chosen these over any changes that the damage dropped.
  @tables.dismiss()
}
