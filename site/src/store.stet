// What's saved in the browser: the teacher's tables, and the learner's record and rounds.
import json { Json }
import ./kept { Status, kept }
import ./practice/session
import ./rules/course { Course }
import ./rules/record { Record }
import ./rules/rounds { Rounds }
import ./rules/starter_course { starter_course }

pub data Learner is Json { record: Record = Record(), rounds: Rounds = Rounds() }

// Browsers already have these keys. The compiler checks a change to the types, but only the tests
// would notice a change to a key.
live tables = kept("tables", starter_course())

// When she has been practicing in another tab, the exercise that's showing here may not apply.
live learner = kept("learner", Learner {}, on.outside_change: session.deal())

// This is none while the saved tables can't be read. Nothing may stand in for them, since it could
// have a sentence that the teacher has withdrawn.
pub live course: Course? = if @tables.status.is_unreadable { none } else { @tables.value }

pub live concords = @course?.concords
pub live record = @learner.value.record
pub live rounds = @learner.value.rounds

pub type Saved = tables | learner

pub fn status(saved: Saved) -> Status {
  match saved {
    :tables => @tables.status
    :learner => @learner.status
  }
}

pub fn dismiss_dropped(saved: Saved) {
  match saved {
    :tables => @tables.dismiss_dropped()
    :learner => @learner.dismiss_dropped()
  }
}

// A tab doesn't always hear when storage changes. This takes in any change that it missed, and
// drops this tab's unsaved changes if there was one.
pub fn catch_up(saved: Saved) {
  match saved {
    :tables => @tables.catch_up()
    :learner => @learner.catch_up()
  }
}

// Even a press that saves nothing shows a tab that its tables have been damaged, or that another
// tab's save has taken the place of its unsaved changes.
task catch_up_after_each_press {
  loop {
    await Window.wait_for(["click", "keyup"])

    // A click's form is sent afterward, and mustn't find that its exercise has been replaced.
    await sleep(0s)
    @tables.catch_up()
    if @learner.status.is_unsaved { @learner.catch_up() }
  }
}

// This does nothing while the tables can't be read, and nor do the next two. A change of either
// kind also saves what's unsaved of the other, if there's room.
pub fn change_tables<E>(make_change: pure fn(edit Course) fails E) fails E {
  @tables.catch_up()
  if @course is none { return }
  @tables.change(make_change)
  @learner.save_unsaved()
}

pub fn change_learner<R: Owned>(make_change: pure fn(edit Learner) -> R) -> ignorable R? {
  @tables.catch_up()
  if @course is none { return none }
  result = @learner.change(make_change)
  @tables.save_unsaved()
  result
}

pub fn forget_learner() { change_learner(learner => learner = Learner {}) }

// This is the only way to replace tables that can't be read. It returns false if they're still
// there, because there was no room for their replacement.
pub fn replace_tables(replacement: Course) -> Bool {
  @tables.catch_up()
  if @course is none { return @tables.replace_unreadable(replacement) }
  change_tables(course => course = replacement)
  true
}
