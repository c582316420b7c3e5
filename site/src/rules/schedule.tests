fn days_due(schedule: Schedule) -> List<Int> {
  List.filled_by(20, day => day).filter(day => schedule.can_pass_on(day))
}

test "recalls come 1, 3 and 7 days after the mistake and each pass, however late that is" {
  missed = Schedule().after_mistake(1)
  once = missed.after_right_recall(2)
  twice = once.after_right_recall(8)
  learned = twice.after_right_recall(15)
  expect [missed, once, twice, learned].map(schedule => days_due(schedule).first())
    == [some(2), some(5), some(15), none]

  expect learned.is_learned() and learned.next_day(15) is none and not twice.is_learned()
  expect learned.after_mistake(16).passed == 0 and learned.after_mistake(16).next_day(16) == 17
}

test "a right answer that's early, or the second that day, passes nothing" {
  once = Schedule().after_mistake(1).after_right_recall(2)
  again = once.after_right_recall(each(0, 1, 2, 3, 4))
  expect again.passed == 1 and days_due(again) == days_due(once)
}

test "a drill puts off a recall that's due, and no other" {
  once = Schedule().after_mistake(1).after_right_recall(2)
  (drilled_on, next) = each((3, 5), (4, 5), (5, 6), (9, 10))
  drilled = once.after_drill_step(drilled_on)
  expect drilled.passed == 1 and days_due(drilled).first() == next
}

test "a weakness with no dates is due on any day" {
  expect days_due(Schedule()).size == 20 and Schedule().next_day(7) == 7
}

test "a clock that has gone back doesn't bring a recall on a day that she has practiced" {
  schedule = Schedule().after_mistake(5).after_drill_step(6).after_mistake(3)
  expect days_due(schedule)[..3] == [4, 7, 8] and schedule.next_day(5) == 7
  expect schedule.after_right_recall(5).passed == 0
}

test "a mistake brings back a recall that a wrong clock had put far in the future" {
  stranded = Schedule().after_mistake(2_000_000)
  expect days_due(stranded).is_empty() and stranded.after_mistake(1).can_pass_on(2)
}
