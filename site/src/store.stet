// What's saved in the browser: the teacher's tables, and the learner's progress.
import json { Json }
import storage
import ./practice/session
import ./rules/record { Record }
import ./rules/rounds { Rounds }
import ./rules/starter_course { starter_course }

pub data Learner is Json { record: Record = Record(), rounds: Rounds = Rounds() }

pub live tables = storage.slot("tables", starter_course())

// When she has been practicing in another tab, the exercise that's showing here may not apply.
pub live learner = storage.slot("learner", Learner {}, on.outside_change: session.deal())

pub live course = @tables.value
pub live concords = @course.concords
pub live record = @learner.value.record
pub live rounds = @learner.value.rounds
