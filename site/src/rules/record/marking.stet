// How each kind of answer changes the record. A mistake counts the same wherever it's made. Any
// other answer passes a recall if `is_recall` is set, and otherwise it can only advance a drill.
part of record

// Marks a repaired sentence. One that needs its class counts for nothing until `settle` is called.
pub fn Record.mark_sentence(
  edit self,
  concords: Concords,
  noun: Noun,
  answers: [Answer],
  today: Day,
  is_recall: Bool = false,
) -> MarkedSentence {
  spec asked = membership_of(noun)

  claim result.concords == concords and result.noun == noun and result.answers == answers
  claim result.is_recall == is_recall
  claim result.verdict == diagnose(concords, noun.class, answers) and result.named is none

  claim if result.needs_class() {
    identical(self, old self)
  } else {
    reschedules(old self, self, asked, today, is_recall)
  }

  // A sentence that agrees throughout with a wrong class is one mistake about the noun, however
  // many words it spoils, and no mistake about anything else. That noun is drilled next.
  spec agrees_throughout = any class: Class { fits_all(concords, class, answers) }
  claim if agrees_throughout and not fits_all(concords, noun.class, answers) {
    adds_only(old self, self, asked) and @is_drilling(asked)
  }

  // It's one mixup too, which is put down to every class that fits. No other sentence is a mixup.
  claim if result.verdict is :wrong_class(_) {
    adds_mixup(old self, self, noun, classes_fitting(concords, answers))
  } else {
    identical(@mixups, old @mixups)
  }

  // So a mixup never gains by forms that a class outside it has as well.
  claim every mixup, times in @mixups {
    if (old @mixups).get(mixup) != times {
      every class: Class {
        mixup.followed.has(class) == fits_all(concords, class, answers)
      }
    }
  }

  claim if result.verdict is :wrong_forms {
    adds_wrong_forms(old self, self, concords, noun, answers)
      and drills_weakest(old self, self, concords, noun, answers)
  }

  claim if result.verdict is :right { identical(@mistakes, old @mistakes) }
  claim if result.verdict is :right and is_recall { @drill == old @drill }

  // Even a right sentence may use only shared forms, so only a recall's can mend or pass anything.
  claim is_recall or every weakness in @mended { (old @mended).has(weakness) }
  claim is_recall or passes_nothing(old self, self)

  // In a drill, it counts toward its noun's run if it's right, unless it would be the third.
  claim every weakness: Weakness {
    is_step = not is_recall
      and result.verdict is :right
      and weakness == asked
      and (old self).is_drilling(weakness)
      and (old self).run(weakness) < 2
    if is_step {
      @run(weakness) == (old self).run(weakness) + 1
    } else {
      @run(weakness) <= (old self).run(weakness)
    }
  }

  // The harm is to pass a noun whose class she may not know. So it gains nothing while there's
  // another class that has all the forms that she got right.
  claim every other: Class {
    is_lookalike = other != noun.class and every answer in answers {
      fits(concords, other, answer) or not fits(concords, noun.class, answer)
    }

    if is_lookalike {
      @schedule(asked).passed <= (old self).schedule(asked).passed
        and ((old @mended).has(asked) or not @mended.has(asked))
    }
  }

  marked = MarkedSentence(concords, noun, answers, is_recall)
  if marked.needs_class() { return marked }
  match marked.verdict {
    :right => {
      @credit(membership_of(noun), today, is_recall)
      if not is_recall and @drill is some(drill) and drill.steps_done < drill_steps - 1 {
        @advance(membership_of(noun))
      }
    }
    :wrong_class(followed) => @blame_noun(noun, followed, today)
    :wrong_forms => {
      @credit(membership_of(noun), today, is_recall)
      @blame_forms(concords, noun, answers, today)
    }
    :unclear => {}
  }

  marked
}

// Counts a sentence that needed its class, by the class that she names. Any other is refused.
pub fn Record.settle(
  edit self,
  marked: MarkedSentence,
  named: Class,
  today: Day,
) -> MarkedSentence? {
  spec noun = marked.noun
  spec asked = membership_of(noun)

  claim (result is not none) == marked.needs_class()
  claim if result is none {
    identical(self, old self)
  } else {
    reschedules(old self, self, asked, today, marked.is_recall)
  }

  // What comes back has its class, and so can't be settled again.
  claim if result is some(settled) {
    settled.named == named
      and not settled.needs_class()
      and (settled.concords, settled.noun, settled.answers)
        == (marked.concords, noun, marked.answers)
  }

  // After an unclear sentence, the class that she names decides what's blamed.
  claim if marked.verdict is :unclear {
    if named == noun.class {
      result?.verdict == Verdict.wrong_forms
        and adds_wrong_forms(old self, self, marked.concords, noun, marked.answers)
        and identical(@mixups, old @mixups)
        and drills_weakest(old self, self, marked.concords, noun, marked.answers)
    } else {
      result is some(settled)
        and settled.verdict == :wrong_class([named])
        and adds_only(old self, self, asked)
        and adds_mixup(old self, self, noun, [named])
        and @is_drilling(asked)
    }
  }

  // After a recall's right sentence, it counts as it would with no sentence, and so is no mixup.
  claim if result is some(settled) and marked.verdict is not :unclear {
    settled.verdict is :right
      and counts_answer(old self, self, asked, named == noun.class, true)
      and identical(@mixups, old @mixups)
  }

  claim marked.is_recall or (gains_nothing(old self, self) and passes_nothing(old self, self))

  settled = try marked.with_class(named)
  if marked.verdict is :right {
    @mark_class(marked.noun, named, today, is_recall: marked.is_recall)
  } else if named == marked.noun.class {
    @credit(membership_of(marked.noun), today, marked.is_recall)
    @blame_forms(marked.concords, marked.noun, marked.answers, today)
  } else {
    @blame_noun(marked.noun, [named], today)
  }

  settled
}

// Marks a question about which class a noun is in. A miss isn't a mixup, since picking the wrong
// classmate doesn't show which forms she would use.
pub fn Record.mark_class(edit self, noun: Noun, named: Class, today: Day, is_recall: Bool = false) {
  claim counts_answer(old self, self, membership_of(noun), named == noun.class, is_recall)
  claim reschedules(old self, self, membership_of(noun), today, is_recall)
  claim is_recall or passes_nothing(old self, self)

  @mark_question(membership_of(noun), named == noun.class, today, is_recall)
}

// Marks a question about one form. She was told the class, so the noun can't be to blame.
pub fn Record.mark_form(
  edit self,
  concords: Concords,
  class: Class,
  answer: Answer,
  today: Day,
  is_recall: Bool = false,
) -> Bool {
  claim result == concords.accepts(class, answer.link, answer.spelling)
  claim counts_answer(old self, self, :form(class, answer.link), result, is_recall)
  claim reschedules(old self, self, :form(class, answer.link), today, is_recall)
  claim is_recall or passes_nothing(old self, self)

  is_right = fits(concords, class, answer)
  @mark_question(:form(class, answer.link), is_right, today, is_recall)
  is_right
}

fn Record.mark_question(edit self, asked: Weakness, is_right: Bool, today: Day, is_recall: Bool) {
  claim is_recall or passes_nothing(old self, self)

  if is_right {
    @credit(asked, today, is_recall)
    if not is_recall { @advance(asked) }
  } else {
    @add_mistake(asked, today)
    @start_drill(asked)
  }
}

// An answer that isn't a mistake about what was asked passes its recall, or dates its drill's step.
fn Record.credit(edit self, asked: Weakness, today: Day, is_recall: Bool) {
  claim identical(self, Record { ..old self, mended: @mended, schedules: @schedules })
  claim reschedules(old self, self, asked, today, is_recall)
  claim is_recall or (gains_nothing(old self, self) and passes_nothing(old self, self))

  if is_recall {
    if @schedule(asked).can_pass_on(today) { @mended.add(asked) }
    @schedules[asked] = @schedule(asked).after_right_recall(today)
  } else if @is_drilling(asked) {
    @schedules[asked] = @schedule(asked).after_drill_step(today)
  }
}

fn Record.advance(edit self, weakness: Weakness) {
  drill = @drill else return
  if drill.weakness != weakness { return }
  if drill.steps_done + 1 < drill_steps {
    @drill = Drill { weakness, steps_done: drill.steps_done + 1 }
  } else {
    @drill = none
    @mended.add(weakness)
  }
}

fn Record.add_mistake(edit self, weakness: Weakness, today: Day) {
  @mistakes[weakness] = @count(weakness) + 1
  @mended.swap_remove(weakness)
  @schedules[weakness] = @schedule(weakness).after_mistake(today)
}

fn Record.blame_noun(edit self, noun: Noun, followed: [Class], today: Day) {
  claim counts_wrong(old self, self, membership_of(noun))
  claim adds_mixup(old self, self, noun, followed)
  claim reschedules_only_missed(old self, self, today)

  @add_mistake(membership_of(noun), today)
  @mixups.get_or_insert(Mixup { word: noun.word, class: noun.class, followed }, 0) += 1
  @start_drill(membership_of(noun))
}

// Each wrong form counts once, and the one that she's missed most often is drilled.
fn Record.blame_forms(edit self, concords: Concords, noun: Noun, answers: [Answer], today: Day) {
  claim reschedules_only_missed(old self, self, today)
  claim adds_wrong_forms(old self, self, concords, noun, answers)
  claim every weakness in @mended { (old @mended).has(weakness) }
  claim if not fits_all(concords, noun.class, answers) {
    drills_weakest(old self, self, concords, noun, answers)
  }

  var missed = List<Link>()
  for at, answer in answers {
    invariant adds_wrong_forms(old self, self, concords, noun, answers[..at])
    invariant reschedules_only_missed(old self, self, today)
    invariant every weakness: Weakness {
      @mended.has(weakness)
        == ((old @mended).has(weakness) and @count(weakness) == (old self).count(weakness))
    }

    invariant every link: Link {
      missed.has(link) == any earlier in answers[..at] {
        earlier.link == link and not fits(concords, noun.class, earlier)
      }
    }

    if not fits(concords, noun.class, answer) and not missed.has(answer.link) {
      missed.push(answer.link)
      @add_mistake(:form(noun.class, answer.link), today)
    }
  }

  // A slip of form doesn't interrupt the noun's own drill.
  if @is_drilling(membership_of(noun)) { return }
  weakest = missed.max_by(link => @count(:form(noun.class, link))) else return
  @start_drill(:form(noun.class, weakest))
}
