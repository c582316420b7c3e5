// When one weakness is next to be recalled, and how many of its recalls she has passed.
import json { Json }
import time

// A date on the browser's calendar, counted from 1 January 1970.
pub type Day = time.DayNumber

pub const recalls_to_learn = 3

pub type Schedule {
  pub readonly passed: Int = 0,
  // This is none for a weakness that was saved before there were recalls, which is due at once.
  pub readonly due: Day? = none,
  // Each day on which she has missed, drilled or recalled it. The latest wouldn't be enough, since
  // a clock that has gone back comes to those days again.
  pub readonly practiced: List<Day> = [],
} where 0 <= passed <= recalls_to_learn

pub Schedule is Json

pub fn Schedule.new() -> Schedule { Schedule {} }

pub fn Schedule.is_learned(self) -> Bool { @passed == recalls_to_learn }

// Whether a right answer on this day would pass the next recall. A schedule doesn't know whether
// its weakness was ever missed, so to learn whether there's a recall to deal or hide, ask
// `Record.is_due`.
internal fn Schedule.can_pass_on(self, today: Day) -> Bool {
  claim result
    == (@passed < 3 and not @practiced.has(today) and not (@due is some(due) and today < due))

  not @is_learned() and (@due else today) <= today and not @practiced.has(today)
}

// The first day, from today on, on which its next recall can be passed.
pub fn Schedule.next_day(self, today: Day) -> Day? {
  claim (result is none) == (@passed == 3)
  claim if result is some(next) {
    today <= next
      and @can_pass_on(next)
      and every day: Day { not (today <= day < next and @can_pass_on(day)) }
  }

  if @is_learned() { return none }
  var next: Day = max(today, @due else today)
  while @practiced.has(next) { next += 1 }
  next
}

pub fn Schedule.after_mistake(self, today: Day) -> Schedule {
  claim result.passed == 0 and result.due == today + 1 and adds_day(self, result, today)

  Schedule { passed: 0, due: today + 1, practiced: @practiced_with(today) }
}

pub fn Schedule.after_drill_step(self, today: Day) -> Schedule {
  claim result.passed == @passed and adds_day(self, result, today)
  claim if @can_pass_on(today) { result.due == today + 1 } else { result.due == @due }

  due: Day? = if @can_pass_on(today) { today + 1 } else { @due }
  Schedule { passed: @passed, due, practiced: @practiced_with(today) }
}

// A right answer passes only if the recall is due when she gives it.
pub fn Schedule.after_right_recall(self, today: Day) -> Schedule {
  claim adds_day(self, result, today)
  claim if @can_pass_on(today) {
    result.passed == @passed + 1
  } else {
    result.passed == @passed and result.due == @due
  }

  claim if @can_pass_on(today) and @passed == 0 { result.due == today + 3 }
  claim if @can_pass_on(today) and @passed == 1 { result.due == today + 7 }

  practiced = @practiced_with(today)
  if not @can_pass_on(today) { return Schedule { ..self, practiced } }
  due: Day? = match @passed {
    0 => today + 3
    1 => today + 7
    else => none
  }

  Schedule { passed: @passed + 1, due, practiced }
}

fn Schedule.practiced_with(self, today: Day) -> List<Day> {
  if @practiced.has(today) { @practiced } else { @practiced + [today] }
}

spec fn adds_day(before: Schedule, after: Schedule, today: Day) -> Bool {
  every day: Day {
    after.practiced.has(day) == (before.practiced.has(day) or day == today)
  }
}
