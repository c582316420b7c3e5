// Tells the learner where her recalls stand.
import locale
import time
import ./calendar
import ./rules/course { Course }
import ./rules/recalls { due_recalls, next_recall_day }
import ./rules/schedule { Day, Schedule, recalls_to_learn }
import ./store

// How many recalls are due, or else when the next is.
pub view RecallsDue(course: Course) {
  live due = due_recalls(store.record, course, calendar.today).size

  // The date may have changed since the clock was last read.
  task read_clock { _ = calendar.read_clock() }

  if @due > 0 {
    <p class="recalls-due">"{@due.with_noun("recall is", "recalls are")} due."</p>
  } else if next_recall_day(store.record, course, calendar.today) is some(next) {
    <p class="recalls-due">"Your next recall is on {date_of(next)}."</p>
  }
}

// `is_supplied` says whether the tables have an exercise for this weakness.
pub fn recall_status(schedule: Schedule, is_supplied: Bool) -> Text {
  passed = "{schedule.passed} of {recalls_to_learn} passed"
  next = schedule.next_day(calendar.today) else return "{passed} · learned"
  if next > calendar.today { return "{passed} · next on {date_of(next)}" }
  if is_supplied { "{passed} · due" } else { "{passed} · waiting for the tables" }
}

fn date_of(day: Day) -> Text { locale.date(time.Date.from_day_number(day)) }
