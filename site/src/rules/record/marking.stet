// How each kind of answer changes the record.
part of record

// A repaired sentence and its verdict. Only this file can make one, so `settle` can't be handed
// answers that never led to a question.
pub type MarkedSentence {
  pub readonly concords: Concords,
  pub readonly noun: Noun,
  pub readonly answers: List<Answer>,
  pub readonly verdict: Verdict,
  // Whether the verdict rests on the class that she named, and not on her forms.
  pub readonly was_asked: Bool = false,
}
  claim if @was_asked {
    diagnose(@concords, @noun.class, @answers) is :unclear and @verdict is not :unclear
  } else {
    @verdict == diagnose(@concords, @noun.class, @answers)
  }

// Whether it's right, but would be just as right for a noun of another class.
pub fn MarkedSentence.is_shared(self) -> Bool {
  claim result
    == (@verdict is :right and any other: Class {
      other != @noun.class and fits_all(@concords, other, @answers)
    })

  @verdict is :right and classes_fitting(@concords, @answers).any(class => class != @noun.class)
}

// Marks a repaired sentence. An unclear one counts for nothing until `settle` is called.
pub fn Record.mark_sentence(
  edit self,
  concords: Concords,
  noun: Noun,
  answers: [Answer],
  today: Day,
) -> MarkedSentence {
  claim result.concords == concords and result.noun == noun and result.answers == answers
  claim result.verdict == diagnose(concords, noun.class, answers) and not result.was_asked

  // A sentence that agrees throughout with a wrong class is one mistake about the noun, however
  // many words it spoils, and no mistake about anything else. That noun is drilled next.
  spec agrees_throughout = any class: Class { fits_all(concords, class, answers) }
  claim if agrees_throughout and not fits_all(concords, noun.class, answers) {
    adds_only(old self, self, membership_of(noun)) and @is_drilling(membership_of(noun))
  }

  claim if result.verdict is :wrong_forms {
    adds_wrong_forms(old self, self, concords, noun, answers)
  }

  // It's one mixup too, which is put down to every class that fits. No other sentence is a mixup.
  claim if result.verdict is :wrong_class(_) {
    adds_mixup(old self, self, noun, classes_fitting(concords, answers))
  } else {
    identical(@mixups, old @mixups)
  }

  // So a mixup never gains by forms that a class outside it has as well.
  claim every mixup, times in @mixups {
    if (old @mixups).get(mixup) != times {
      every class: Class {
        mixup.followed.has(class) == fits_all(concords, class, answers)
      }
    }
  }

  claim if result.verdict is :right { identical(@mistakes, old @mistakes) }
  claim if result.verdict is :unclear { identical(self, old self) }

  // Even a right sentence may use only shared forms, so it never shows that a noun is mended.
  claim every weakness in @mended { (old @mended).has(weakness) }

  // It counts toward its noun's run if it's right, unless it would be the third.
  claim every weakness: Weakness {
    is_step = result.verdict is :right
      and weakness == membership_of(noun)
      and (old self).is_drilling(weakness)
      and (old self).run(weakness) < 2
    if is_step {
      @run(weakness) == (old self).run(weakness) + 1
    } else {
      @run(weakness) <= (old self).run(weakness)
    }
  }

  claim if result.verdict is :wrong_forms {
    drills_weakest(old self, self, concords, noun, answers)
  }

  claim if result.verdict is not :unclear {
    reschedules_for_practice(old self, self, membership_of(noun), today)
  }

  verdict = diagnose(concords, noun.class, answers)
  match verdict {
    :right => {
      @date_drill_step(membership_of(noun), today)
      if @drill is some(drill) and drill.steps_done < drill_steps - 1 {
        @advance(membership_of(noun))
      }
    }
    :wrong_class(followed) => @blame_noun(noun, followed, today)
    :wrong_forms => {
      @date_drill_step(membership_of(noun), today)
      @blame_forms(concords, noun, answers, today)
    }
    :unclear => {}
  }

  MarkedSentence { concords, noun, answers, verdict }
}

// Settles an unclear sentence, by the class that she says the noun is in. Any other is refused.
pub fn Record.settle(
  edit self,
  marked: MarkedSentence,
  named: Class,
  today: Day,
) -> MarkedSentence? {
  spec noun = marked.noun

  claim (result is not none) == (marked.verdict is :unclear)
  claim if result is none { identical(self, old self) }

  // What comes back has a verdict, and so can't be settled again.
  claim if result is some(settled) {
    settled.was_asked
      and settled.verdict
        == if named == noun.class { Verdict.wrong_forms } else { :wrong_class([named]) }
      and (settled.concords, settled.noun, settled.answers)
        == (marked.concords, noun, marked.answers)
  }

  claim if result is not none {
    if named == noun.class {
      adds_wrong_forms(old self, self, marked.concords, noun, marked.answers)
        and identical(@mixups, old @mixups)
        and drills_weakest(old self, self, marked.concords, noun, marked.answers)
    } else {
      adds_only(old self, self, membership_of(noun))
        and adds_mixup(old self, self, noun, [named])
        and @is_drilling(membership_of(noun))
    }
  }

  claim if result is not none {
    reschedules_for_practice(old self, self, membership_of(noun), today)
  }

  if marked.verdict is not :unclear { return none }
  if named == marked.noun.class {
    @date_drill_step(membership_of(marked.noun), today)
    @blame_forms(marked.concords, marked.noun, marked.answers, today)
    return MarkedSentence { ..marked, verdict: :wrong_forms, was_asked: true }
  }

  @blame_noun(marked.noun, [named], today)
  MarkedSentence { ..marked, verdict: :wrong_class([named]), was_asked: true }
}

// Marks a drill's question about which class a noun is in. A miss isn't a mixup, since picking the
// wrong classmate doesn't show which forms she would use.
pub fn Record.mark_class(edit self, noun: Noun, named: Class, today: Day) {
  claim if named == noun.class {
    counts_right(old self, self, membership_of(noun))
  } else {
    counts_wrong(old self, self, membership_of(noun))
  }

  claim reschedules_for_practice(old self, self, membership_of(noun), today)

  weakness = membership_of(noun)
  if named == noun.class {
    @date_drill_step(weakness, today)
    return @advance(weakness)
  }

  @add_mistake(weakness, today)
  @start_drill(weakness)
}

// Marks a drill's question about one form. She was told the class, so the noun can't be to blame.
pub fn Record.mark_form(
  edit self,
  concords: Concords,
  class: Class,
  answer: Answer,
  today: Day,
) -> Bool {
  claim result == concords.accepts(class, answer.link, answer.spelling)
  claim if result {
    counts_right(old self, self, :form(class, answer.link))
  } else {
    counts_wrong(old self, self, :form(class, answer.link))
  }

  claim reschedules_for_practice(old self, self, :form(class, answer.link), today)

  weakness = Weakness.form(class, answer.link)
  if fits(concords, class, answer) {
    @date_drill_step(weakness, today)
    @advance(weakness)
    return true
  }

  @add_mistake(weakness, today)
  @start_drill(weakness)
  false
}

// Marks a noun's recall. A right sentence that another class shares counts for nothing until
// `recall_class` is called, and an unclear one for nothing until `settle_recall` is.
pub fn Record.recall_sentence(
  edit self,
  concords: Concords,
  noun: Noun,
  answers: [Answer],
  today: Day,
) -> MarkedSentence {
  spec asked = membership_of(noun)

  claim result.concords == concords and result.noun == noun and result.answers == answers
  claim result.verdict == diagnose(concords, noun.class, answers) and not result.was_asked
  claim if result.is_shared() or result.verdict is :unclear { identical(self, old self) }
  claim if result.verdict is :right {
    identical(@mistakes, old @mistakes) and identical(@mixups, old @mixups) and @drill == old @drill
  }

  claim if result.verdict is :wrong_class(followed) {
    adds_only(old self, self, asked)
      and adds_mixup(old self, self, noun, followed)
      and @is_drilling(asked)
  }

  claim if result.verdict is :wrong_forms {
    adds_wrong_forms(old self, self, concords, noun, answers)
      and identical(@mixups, old @mixups)
      and drills_weakest(old self, self, concords, noun, answers)
  }

  claim if not result.is_shared() and result.verdict is not :unclear {
    reschedules_for_recall(old self, self, asked, today)
  }

  // The harm is to pass a noun whose class she may not know. So it gains nothing while there's
  // another class that has all the forms that she got right.
  claim every other: Class {
    is_lookalike = other != noun.class and every answer in answers {
      fits(concords, other, answer) or not fits(concords, noun.class, answer)
    }

    if is_lookalike {
      @schedule(asked).passed <= (old self).schedule(asked).passed
        and ((old @mended).has(asked) or not @mended.has(asked))
    }
  }

  marked = MarkedSentence {
    concords,
    noun,
    answers,
    verdict: diagnose(concords, noun.class, answers),
  }

  match marked.verdict {
    :right => if not marked.is_shared() { @pass_recall(membership_of(noun), today) }
    :wrong_class(followed) => @blame_noun(noun, followed, today)
    :wrong_forms => {
      @pass_recall(membership_of(noun), today)
      @blame_forms(concords, noun, answers, today)
    }
    :unclear => {}
  }

  marked
}

// Settles a recall's unclear sentence. If she names the noun's class, only her forms are blamed.
pub fn Record.settle_recall(
  edit self,
  marked: MarkedSentence,
  named: Class,
  today: Day,
) -> MarkedSentence? {
  spec noun = marked.noun

  claim (result is not none) == (marked.verdict is :unclear)
  claim if result is none { identical(self, old self) }
  claim if result is not none {
    reschedules_for_recall(old self, self, membership_of(noun), today)
  }

  claim if result is some(settled) {
    settled.verdict == if named == noun.class { Verdict.wrong_forms } else { :wrong_class([named]) }
  }

  claim if result is not none {
    if named == noun.class {
      adds_wrong_forms(old self, self, marked.concords, noun, marked.answers)
        and identical(@mixups, old @mixups)
        and drills_weakest(old self, self, marked.concords, noun, marked.answers)
    } else {
      adds_only(old self, self, membership_of(noun))
        and adds_mixup(old self, self, noun, [named])
        and @is_drilling(membership_of(noun))
    }
  }

  if marked.verdict is :unclear and named == marked.noun.class {
    @pass_recall(membership_of(marked.noun), today)
  }

  @settle(marked, named, today)
}

// Marks the class that she names in a noun's recall, after shared forms or in place of a sentence.
pub fn Record.recall_class(edit self, noun: Noun, named: Class, today: Day) {
  claim reschedules_for_recall(old self, self, membership_of(noun), today)
  claim if named == noun.class {
    identical(@mistakes, old @mistakes) and @drill == old @drill
  } else {
    counts_wrong(old self, self, membership_of(noun))
  }

  if named == noun.class { return @pass_recall(membership_of(noun), today) }
  @mark_class(noun, named, today)
}

pub fn Record.recall_form(
  edit self,
  concords: Concords,
  class: Class,
  answer: Answer,
  today: Day,
) -> Bool {
  claim result == concords.accepts(class, answer.link, answer.spelling)
  claim reschedules_for_recall(old self, self, :form(class, answer.link), today)
  claim if result {
    identical(@mistakes, old @mistakes) and @drill == old @drill
  } else {
    counts_wrong(old self, self, :form(class, answer.link))
  }

  if not fits(concords, class, answer) { return @mark_form(concords, class, answer, today) }
  @pass_recall(:form(class, answer.link), today)
  true
}

fn Record.pass_recall(edit self, weakness: Weakness, today: Day) {
  claim identical(self, Record { ..old self, mended: @mended, schedules: @schedules })
  claim reschedules_for_recall(old self, self, weakness, today)

  if @schedule(weakness).can_pass_on(today) { @mended.add(weakness) }
  @schedules[weakness] = @schedule(weakness).after_right_recall(today)
}

fn Record.advance(edit self, weakness: Weakness) {
  drill = @drill else return
  if drill.weakness != weakness { return }
  if drill.steps_done + 1 < drill_steps {
    @drill = Drill { weakness, steps_done: drill.steps_done + 1 }
  } else {
    @drill = none
    @mended.add(weakness)
  }
}

fn Record.date_drill_step(edit self, weakness: Weakness, today: Day) {
  if @is_drilling(weakness) {
    @schedules[weakness] = @schedule(weakness).after_drill_step(today)
  }
}

fn Record.add_mistake(edit self, weakness: Weakness, today: Day) {
  @mistakes[weakness] = @count(weakness) + 1
  @mended.swap_remove(weakness)
  @schedules[weakness] = @schedule(weakness).after_mistake(today)
}

fn Record.blame_noun(edit self, noun: Noun, followed: [Class], today: Day) {
  claim counts_wrong(old self, self, membership_of(noun))
  claim adds_mixup(old self, self, noun, followed)
  claim reschedules_only_missed(old self, self, today)

  @add_mistake(membership_of(noun), today)
  @mixups.get_or_insert(Mixup { word: noun.word, class: noun.class, followed }, 0) += 1
  @start_drill(membership_of(noun))
}

// Each wrong form counts once, and the one that she's missed most often is drilled.
fn Record.blame_forms(edit self, concords: Concords, noun: Noun, answers: [Answer], today: Day) {
  claim reschedules_only_missed(old self, self, today)
  claim adds_wrong_forms(old self, self, concords, noun, answers)
  claim every weakness in @mended { (old @mended).has(weakness) }
  claim if not fits_all(concords, noun.class, answers) {
    drills_weakest(old self, self, concords, noun, answers)
  }

  var missed = List<Link>()
  for at, answer in answers {
    invariant adds_wrong_forms(old self, self, concords, noun, answers[..at])
    invariant reschedules_only_missed(old self, self, today)
    invariant every weakness: Weakness {
      @mended.has(weakness)
        == ((old @mended).has(weakness) and @count(weakness) == (old self).count(weakness))
    }

    invariant every link: Link {
      missed.has(link) == any earlier in answers[..at] {
        earlier.link == link and not fits(concords, noun.class, earlier)
      }
    }

    if not fits(concords, noun.class, answer) and not missed.has(answer.link) {
      missed.push(answer.link)
      @add_mistake(:form(noun.class, answer.link), today)
    }
  }

  // A slip of form doesn't interrupt the noun's own drill.
  if @is_drilling(membership_of(noun)) { return }
  weakest = missed.max_by(link => @count(:form(noun.class, link))) else return
  @start_drill(:form(noun.class, weakest))
}
