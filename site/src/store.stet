// What's saved in the browser: the teacher's tables, and the learner's progress.
import json { Json }
import storage
import ./practice/session
import ./rules/course { Course }
import ./rules/record { Record }
import ./rules/rounds { Rounds }
import ./rules/starter_course { starter_course }

pub data Learner is Json { record: Record = Record(), rounds: Rounds = Rounds() }

// The page has its own alert for a failed save of the tables, which can't be dismissed.
pub live tables = storage.slot("tables", starter_course(), shows_notice: false)

// When she has been practicing in another tab, the exercise that's showing here may not apply.
pub live learner = storage.slot("learner", Learner {}, on.outside_change: session.deal())

pub live course = @tables.value
pub live concords = @course.concords
pub live record = @learner.value.record
pub live rounds = @learner.value.rounds

pub fn replace_tables(replacement: Course) {
  @tables.set(replacement)

  // A slot saves nothing if its value stays the same, so the starter wouldn't replace unreadable
  // text.
  if @tables.is_unreadable and not @tables.has_failed { _ = Storage.set(:local, "tables", none) }
}
