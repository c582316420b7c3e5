// The terms in which the record's claims compare it before and after a change. None of this runs.
part of record

// How many right answers in a row she has given in this weakness's drill.
spec fn Record.run(self, weakness: Weakness) -> Int {
  if @drill is some(drill) and drill.weakness == weakness { drill.steps_done } else { 0 }
}

// No run grows, and nothing is mended.
spec fn gains_nothing(before: Record, after: Record) -> Bool {
  every weakness: Weakness {
    after.run(weakness) <= before.run(weakness)
      and (before.mended.has(weakness) or not after.mended.has(weakness))
  }
}

spec fn passes_nothing(before: Record, after: Record) -> Bool {
  every weakness: Weakness {
    after.schedule(weakness).passed <= before.schedule(weakness).passed
  }
}

// No mistake is forgotten. A new one undoes the run, and is all that undoes the mending.
spec fn heeds_mistakes(before: Record, after: Record) -> Bool {
  every weakness: Weakness {
    if after.count(weakness) == before.count(weakness) {
      after.mended.has(weakness) or not before.mended.has(weakness)
    } else {
      after.count(weakness) > before.count(weakness)
        and after.run(weakness) == 0
        and not after.mended.has(weakness)
    }
  }
}

// A pass is earned on a day when it's due, and a mistake leaves none.
spec fn earns_recalls(before: Record, after: Record) -> Bool {
  every weakness: Weakness {
    (was, now) = (before.schedule(weakness), after.schedule(weakness))
    is_earned = now.passed == was.passed + 1 and any day in now.practiced { was.can_pass_on(day) }
    (every day in was.practiced { now.practiced.has(day) })
      and if after.count(weakness) == before.count(weakness) {
        now.passed == was.passed or is_earned
      } else {
        now.passed == 0
      }
  }
}

// `blamed` has one more mistake, and nothing else has.
spec fn adds_only(before: Record, after: Record, blamed: Weakness) -> Bool {
  every weakness: Weakness {
    after.count(weakness) == before.count(weakness) + if weakness == blamed { 1 } else { 0 }
  }
}

// Each form of the noun's class that she got wrong has one more mistake, and nothing else has.
spec fn adds_wrong_forms(
  before: Record,
  after: Record,
  concords: Concords,
  noun: Noun,
  answers: [Answer],
) -> Bool {
  every weakness: Weakness {
    is_blamed = any answer in answers {
      weakness == :form(noun.class, answer.link) and not fits(concords, noun.class, answer)
    }

    after.count(weakness) == before.count(weakness) + if is_blamed { 1 } else { 0 }
  }
}

// This mixup has been made once more, and no other has.
spec fn adds_mixup(before: Record, after: Record, noun: Noun, followed: [Class]) -> Bool {
  every mixup: Mixup {
    if mixup.word == noun.word and mixup.class == noun.class and mixup.followed == followed {
      after.mixups.get(mixup) == (before.mixups.get(mixup) else 0) + 1
    } else {
      after.mixups.get(mixup) == before.mixups.get(mixup)
    }
  }
}

// An answer to a question about one weakness. A right one in a recall leaves any drill as it was.
spec fn counts_answer(
  before: Record,
  after: Record,
  asked: Weakness,
  is_right: Bool,
  is_recall: Bool,
) -> Bool {
  if not is_right { return counts_wrong(before, after, asked) }
  if not is_recall { return counts_right(before, after, asked) }
  identical(after.mistakes, before.mistakes) and after.drill == before.drill
}

// A right answer adds one to its weakness's run, if that's being drilled, and the third mends it.
spec fn counts_right(before: Record, after: Record, asked: Weakness) -> Bool {
  if not before.is_drilling(asked) { return identical(after, before) }
  is_third = before.run(asked) == 2
  identical(after.mistakes, before.mistakes)
    and (if is_third { after.drill is none } else { after.run(asked) == before.run(asked) + 1 })
    and every weakness: Weakness {
      after.mended.has(weakness)
        == (before.mended.has(weakness) or (is_third and weakness == asked))
    }
}

// A wrong answer is one mistake about what was asked, whose drill starts again.
spec fn counts_wrong(before: Record, after: Record, asked: Weakness) -> Bool {
  adds_only(before, after, asked) and after.is_drilling(asked) and gains_nothing(before, after)
}

// The noun's own drill goes on. Otherwise she's drilled on a form that she has just got wrong, and
// has missed at least as often as the others.
spec fn drills_weakest(
  before: Record,
  after: Record,
  concords: Concords,
  noun: Noun,
  answers: [Answer],
) -> Bool {
  if before.is_drilling(membership_of(noun)) { return after.drill == before.drill }
  any drilled in answers {
    weakest = Weakness.form(noun.class, drilled.link)
    not fits(concords, noun.class, drilled)
      and after.is_drilling(weakest)
      and every answer in answers {
        fits(concords, noun.class, answer)
          or after.count(:form(noun.class, answer.link)) <= after.count(weakest)
      }
  }
}

spec fn reschedules(
  before: Record,
  after: Record,
  asked: Weakness,
  today: Day,
  is_recall: Bool,
) -> Bool {
  if is_recall { return reschedules_for_recall(before, after, asked, today) }
  reschedules_for_practice(before, after, asked, today)
}

// Whatever she has just missed starts its recalls again, and no other schedule changes.
spec fn reschedules_only_missed(before: Record, after: Record, today: Day) -> Bool {
  every weakness: Weakness {
    after.schedule(weakness)
      == if after.count(weakness) != before.count(weakness) {
        before.schedule(weakness).after_mistake(today)
      } else {
        before.schedule(weakness)
      }
  }
}

// Whatever she has just missed starts its recalls again. Otherwise what was asked is dated, if this
// was a step of its drill. No other schedule changes.
spec fn reschedules_for_practice(
  before: Record,
  after: Record,
  asked: Weakness,
  today: Day,
) -> Bool {
  every weakness: Weakness {
    after.schedule(weakness)
      == if after.count(weakness) != before.count(weakness) {
        before.schedule(weakness).after_mistake(today)
      } else if weakness == asked and before.is_drilling(asked) {
        before.schedule(weakness).after_drill_step(today)
      } else {
        before.schedule(weakness)
      }
  }
}

// Whatever she has just missed starts its recalls again. Otherwise what was asked passes, and is
// mended, if it was due. Nothing else gains.
spec fn reschedules_for_recall(before: Record, after: Record, asked: Weakness, today: Day) -> Bool {
  every weakness: Weakness {
    was = before.schedule(weakness)
    if after.count(weakness) != before.count(weakness) {
      after.schedule(weakness) == was.after_mistake(today)
    } else if weakness == asked {
      after.schedule(weakness) == was.after_right_recall(today)
        and after.mended.has(weakness) == (before.mended.has(weakness) or was.can_pass_on(today))
    } else {
      after.schedule(weakness) == was and after.mended.has(weakness) == before.mended.has(weakness)
    }
  }
}
