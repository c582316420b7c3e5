// Chooses the next exercise.
import random { Rng }
import ./classes { Class, Link }
import ./course { Course, Noun, Sentence }
import ./exercises {
  Exercise, Swap, awaits_recall, has_no_swap, has_one_classmate, has_open_weakness, is_approved_in,
  is_drill_of, is_fair, spares_due_nouns,
}
import ./record { Drill, Record, Weakness, membership_of }
import ./schedule { Day }
import ./supply { can_drill, openings_in, reads_alike, sentences_using, swappable_sentences }

// One sentence in this many goes back to a weakness that's still open.
const review_one_in = 3

const max_choices = 4

// The step of a noun's drill that's a sentence to repair.
const sentence_step = 1

// A sentence for the round. If it can, it has another noun and another frame than `previous`.
pub fn deal_swap(
  course: Course,
  record: Record,
  today: Day,
  previous: Sentence?,
  edit rng: Rng,
) -> Swap? {
  claim if result is some(swap) { is_fair(course, swap) }
  claim if result is some(swap) { spares_due_nouns(course, record, today, :repair(swap)) }
  claim if result is none {
    every swap: Swap { not is_fair(course, swap) }
  }

  is_review = rng.below(review_one_in) == 0
  if is_review and review_swap(course, record, today, previous, edit rng) is some(swap) {
    return swap
  }

  openings = openings_in(course)
  nouns = shuffled(course.nouns, edit rng).sorted_by(noun => noun.word == previous?.noun.word)
  for at, noun in nouns {
    invariant every swap: Swap {
      not (is_fair(course, swap) and nouns[..at].has(swap.after.noun))
    }

    sentences = shuffled(swappable_sentences(openings, noun), edit rng)
      .sorted_by(sentence => has_same_frame(sentence, previous))

    if first_swap(course, record, today, sentences, edit rng) is some(swap) { return swap }
  }

  none
}

// A sentence with a noun or a form that's still open, and if it can, with both. It never has the
// noun of `previous`.
fn review_swap(
  course: Course,
  record: Record,
  today: Day,
  previous: Sentence?,
  edit rng: Rng,
) -> Swap? {
  claim if result is some(swap) {
    is_fair(course, swap) and has_open_weakness(record, swap.after)
  }

  claim if result is some(swap) { spares_due_nouns(course, record, today, :repair(swap)) }

  claim if result is none {
    every swap: Swap {
      if is_fair(course, swap) and has_open_weakness(record, swap.after) {
        swap.after.noun.word == previous?.noun.word
      }
    }
  }

  openings = openings_in(course)
  nouns = shuffled(course.nouns, edit rng)
  for at, noun in nouns {
    invariant every swap: Swap {
      if is_fair(course, swap)
          and has_open_weakness(record, swap.after)
          and nouns[..at].has(swap.after.noun) {
        swap.after.noun.word == previous?.noun.word
      }
    }

    if noun.word == previous?.noun.word or not needs_review(record, noun) { continue }
    missed = swappable_sentences(openings, noun)
      .filter(sentence => record.is_open(membership_of(noun)) or has_open_form(record, sentence))

    sentences = shuffled(missed, edit rng).sorted_by(
      sentence => (not has_open_form(record, sentence), has_same_frame(sentence, previous))
    )

    if first_swap(course, record, today, sentences, edit rng) is some(swap) { return swap }
  }

  none
}

// The next step of her drill. It's none if she has none, or if the tables no longer allow it.
pub fn deal_drill(
  course: Course,
  record: Record,
  today: Day,
  previous: Sentence?,
  edit rng: Rng,
) -> Exercise? {
  claim (result is not none) == (record.drill is some(drill) and can_drill(course, drill.weakness))
  claim if result is some(exercise) and record.drill is some(drill) {
    is_drill_of(course, drill.weakness, exercise)
  }

  claim if result is some(exercise) { spares_due_nouns(course, record, today, exercise) }

  // A sentence can't finish a drill, so she would be stuck on one at the last step.
  claim if result is some(:repair(_)) { record.drill?.steps_done == 1 }

  drill = try record.drill
  deal_step(course, record, today, drill, previous, edit rng)
}

// A recall is a fill-in or a sentence, as in that weakness's drill. If a noun has no swap, she
// names its class.
pub fn deal_recall(
  course: Course,
  record: Record,
  today: Day,
  weakness: Weakness,
  previous: Sentence?,
  edit rng: Rng,
) -> Exercise? {
  claim (result is not none) == can_drill(course, weakness)
  claim if result is some(exercise) {
    is_drill_of(course, weakness, exercise) and exercise is not :pick_classmate(_, _)
  }

  claim if result is some(:name_class(noun)) { has_no_swap(course, noun) }
  claim if result is some(exercise) { spares_due_nouns(course, record, today, exercise) }

  deal_step(
    course,
    record,
    today,
    Drill { weakness, steps_done: sentence_step },
    previous,
    edit rng,
  )
}

fn deal_step(
  course: Course,
  record: Record,
  today: Day,
  drill: Drill,
  previous: Sentence?,
  edit rng: Rng,
) -> Exercise? {
  if not can_drill(course, drill.weakness) { return none }
  match drill.weakness {
    :noun(word, _) =>
      noun_step(course, record, today, try course.noun(word), drill.steps_done, edit rng)
    :form(class, link) => {
      sentences = shuffled(sentences_using(course, class, link), edit rng)
      sentence = try sentences.min_by(
        sentence => (
          record.is_due(membership_of(sentence.noun), today),
          has_same_frame(sentence, previous),
          sentence.noun.word == previous?.noun.word,
        )
      )

      :fill_in(sentence, link)
    }
  }
}

// She picks out another noun of the class, uses the noun in a sentence, and then names its class.
// If too few nouns are left for a step, she names the class there too.
fn noun_step(
  course: Course,
  record: Record,
  today: Day,
  noun: Noun,
  steps_done: Int,
  edit rng: Rng,
) -> Exercise {
  proved require is_approved_in(course, noun)
  claim is_drill_of(course, membership_of(noun), result)
  claim spares_due_nouns(course, record, today, result)
  claim if result is :repair(_) { steps_done == 1 }
  claim if steps_done == 1 and result is not :repair(_) {
    result == :name_class(noun) and has_no_swap(course, noun)
  }

  if steps_done == 0 and classmate_choices(course, record, today, noun, edit rng) is some(choices) {
    return :pick_classmate(noun, choices)
  }

  if steps_done == sentence_step {
    // The best sentence is the one that the fewest other classes would fit.
    sentences = shuffled(course.sentences_with(noun), edit rng).sorted_by(
      sentence => Class.all.count(
        class => reads_alike(course.concords, sentence.frame, noun.class, class)
      )
    )

    if first_swap(course, record, today, sentences, edit rng) is some(swap) { return :repair(swap) }
  }

  :name_class(noun)
}

// One noun from this noun's class, among nouns from other classes. The classes that she has
// mistaken it for are offered first, since those are the ones that she has to tell it from.
fn classmate_choices(
  course: Course,
  record: Record,
  today: Day,
  noun: Noun,
  edit rng: Rng,
) -> List<Noun>? {
  claim if result is some(offered) { has_one_classmate(course, noun, offered) }
  claim if result is some(offered) {
    every choice in offered { not awaits_recall(record, choice, today) }
  }

  others = course.nouns.filter(
    other => other.is_approved
      and other.word != noun.word
      and not record.is_due(membership_of(other), today)
  )
  var choices: List<Noun> = [try rng.choice(others.filter(other => other.class == noun.class))]
  decoys =
    shuffled(others, edit rng).sorted_by(other => not was_mistaken_for(record, noun, other.class))
  for other in decoys {
    invariant choices.size <= 4 and choices.count(choice => choice.class == noun.class) == 1
    invariant every choice in choices {
      is_approved_in(course, choice)
        and choice.word != noun.word
        and not awaits_recall(record, choice, today)
    }

    if choices.size < max_choices and choices.all(chosen => chosen.class != other.class) {
      choices.push(other)
    }
  }

  if choices.size < 2 { return none }
  shuffled(choices, edit rng)
}

fn was_mistaken_for(record: Record, noun: Noun, class: Class) -> Bool {
  record.mixups.any((mixup, _) => mixup.word == noun.word and mixup.followed.has(class))
}

// A swap into the first of these sentences that can have one. It always leaves something to repair.
fn first_swap(
  course: Course,
  record: Record,
  today: Day,
  sentences: [Sentence],
  edit rng: Rng,
) -> Swap? {
  proved require every sentence in sentences { course.allows(sentence) }
  claim if result is some(swap) { is_fair(course, swap) and sentences.has(swap.after) }
  claim if result is some(swap) { spares_due_nouns(course, record, today, :repair(swap)) }
  claim if result is none {
    every swap: Swap { not (is_fair(course, swap) and sentences.has(swap.after)) }
  }

  for after in sentences {
    starts = course.sentences_in(after.frame).filter(
      before => not reads_alike(course.concords, after.frame, before.noun.class, after.noun.class)
    )

    prove every swap: Swap {
      if is_fair(course, swap) and swap.after == after { starts.has(swap.before) }
    }

    not_due = starts.filter(before => not record.is_due(membership_of(before.noun), today))
    if rng.choice(if not_due.is_empty() { starts } else { not_due }) is some(before) {
      return Swap { before, after }
    }
  }

  none
}

fn needs_review(record: Record, noun: Noun) -> Bool {
  record.is_open(membership_of(noun))
    or Link.all.any(link => record.is_open(:form(noun.class, link)))
}

fn has_open_form(record: Record, sentence: Sentence) -> Bool {
  sentence.frame.pattern.links.any(link => record.is_open(:form(sentence.noun.class, link)))
}

fn has_same_frame(sentence: Sentence, previous: Sentence?) -> Bool {
  sentence.frame.pattern.text == previous?.frame.pattern.text
}

fn shuffled<T>(take items: List<T>, edit rng: Rng) -> List<T> {
  claim is_permutation(result, old items)

  var mixed = items
  rng.shuffle(edit mixed)
  mixed
}
