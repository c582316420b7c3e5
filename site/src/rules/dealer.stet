// Chooses the next exercise.
import random { Rng }
import ./classes { Class, Concords, Link }
import ./course { Course, Noun, Sentence }
import ./record { Record, Weakness, membership_of }

// One frame with two nouns. The learner is given `before`, and has to make it into `after`.
pub data Swap { before: Sentence, after: Sentence }

pub type Exercise =
  | repair(Swap)
  | fill_in(sentence: Sentence, link: Link)
  | pick_classmate(noun: Noun, choices: List<Noun>)
  | name_class(Noun)

// One sentence in this many goes back to something that she has missed.
const review_one_in = 3

const max_choices = 4

// A sentence for the round. If it can, it has another noun and another frame than `previous`.
pub fn deal_swap(course: Course, record: Record, previous: Sentence?, edit rng: Rng) -> Swap? {
  is_review = rng.below(review_one_in) == 0
  if is_review and review_swap(course, record, previous, edit rng) is some(swap) { return swap }
  nouns = shuffled(course.nouns, edit rng).sorted_by(noun => noun.word == previous?.noun.word)
  for noun in nouns {
    sentences = shuffled(course.sentences_with(noun), edit rng)
      .sorted_by(sentence => has_same_frame(sentence, previous))

    if first_swap(course, sentences, edit rng) is some(swap) { return swap }
  }

  none
}

// A sentence with a noun or a form that she has missed, and if it can, with both. It never has the
// noun of `previous`.
fn review_swap(course: Course, record: Record, previous: Sentence?, edit rng: Rng) -> Swap? {
  for noun in shuffled(course.nouns, edit rng) {
    if noun.word == previous?.noun.word or not needs_review(record, noun) { continue }
    missed = course.sentences_with(noun).filter(
      sentence => record.count(membership_of(noun)) > 0 or has_missed_form(record, sentence)
    )

    sentences = shuffled(missed, edit rng).sorted_by(
      sentence => (not has_missed_form(record, sentence), has_same_frame(sentence, previous))
    )

    if first_swap(course, sentences, edit rng) is some(swap) { return swap }
  }

  none
}

// The next step of her drill. It's none if she has none, or if the tables no longer allow it.
pub fn deal_drill(course: Course, record: Record, previous: Sentence?, edit rng: Rng) -> Exercise? {
  drill = try record.drill
  if not can_drill(course, drill.weakness) { return none }
  match drill.weakness {
    :noun(word, _) => noun_step(course, record, try course.noun(word), drill.steps_done, edit rng)
    :form(class, link) => {
      sentences = shuffled(sentences_using(course, class, link), edit rng)
      sentence = try sentences.min_by(
        sentence => (has_same_frame(sentence, previous), sentence.noun.word == previous?.noun.word)
      )

      :fill_in(sentence, link)
    }
  }
}

pub fn can_drill(course: Course, weakness: Weakness) -> Bool {
  match weakness {
    :noun(word, class) =>
      course.noun(word) is some(noun) and noun.is_approved and noun.class == class
    :form(class, link) => not sentences_using(course, class, link).is_empty()
  }
}

// She picks out another noun of the class, uses the noun in a sentence, and then names its class.
// If the tables are too small for a step, she names the class there too.
fn noun_step(
  course: Course,
  record: Record,
  noun: Noun,
  steps_done: Int,
  edit rng: Rng,
) -> Exercise {
  if steps_done == 0 and classmate_choices(course, record, noun, edit rng) is some(choices) {
    return :pick_classmate(noun, choices)
  }

  if steps_done == 1 {
    // The best sentence is the one that the fewest other classes would fit.
    sentences = shuffled(course.sentences_with(noun), edit rng).sorted_by(
      sentence => Class.all.count(class => reads_alike(course.concords, sentence, class))
    )

    if first_swap(course, sentences, edit rng) is some(swap) { return :repair(swap) }
  }

  :name_class(noun)
}

// One noun from this noun's class, among nouns from other classes. The classes that she has
// mistaken it for are offered first, since those are the ones that she has to tell it from.
fn classmate_choices(course: Course, record: Record, noun: Noun, edit rng: Rng) -> List<Noun>? {
  others = course.nouns.filter(other => other.is_approved and other.word != noun.word)
  var choices: List<Noun> = [try rng.choice(others.filter(other => other.class == noun.class))]
  decoys =
    shuffled(others, edit rng).sorted_by(other => not was_mistaken_for(record, noun, other.class))
  for other in decoys {
    if choices.size < max_choices and choices.all(chosen => chosen.class != other.class) {
      choices.push(other)
    }
  }

  if choices.size < 2 { return none }
  shuffled(choices, edit rng)
}

fn was_mistaken_for(record: Record, noun: Noun, class: Class) -> Bool {
  record.mixups.any((mixup, _) => mixup.word == noun.word and mixup.followed.has(class))
}

// A swap into the first of these sentences that can have one. It always leaves something to repair.
fn first_swap(course: Course, sentences: [Sentence], edit rng: Rng) -> Swap? {
  for after in sentences {
    starts = course.sentences_in(after.frame)
      .filter(before => not reads_alike(course.concords, before, after.noun.class))

    if rng.choice(starts) is some(before) { return Swap { before, after } }
  }

  none
}

// Whether the sentence's forms would also be right for a noun of `class`.
fn reads_alike(concords: Concords, sentence: Sentence, class: Class) -> Bool {
  sentence.frame.pattern.links.all(
    link => concords.accepts(class, link, concords.form(sentence.noun.class, link))
  )
}

fn sentences_using(course: Course, class: Class, link: Link) -> List<Sentence> {
  course.nouns
    .filter(noun => noun.class == class)
    .flat_map(noun => course.sentences_with(noun))
    .filter(sentence => sentence.frame.pattern.links.has(link))
}

fn needs_review(record: Record, noun: Noun) -> Bool {
  record.count(membership_of(noun)) > 0
    or Link.all.any(link => record.count(:form(noun.class, link)) > 0)
}

fn has_missed_form(record: Record, sentence: Sentence) -> Bool {
  sentence.frame.pattern.links.any(link => record.count(:form(sentence.noun.class, link)) > 0)
}

fn has_same_frame(sentence: Sentence, previous: Sentence?) -> Bool {
  sentence.frame.pattern.text == previous?.frame.pattern.text
}

fn shuffled<T>(take items: List<T>, edit rng: Rng) -> List<T> {
  var mixed = items
  rng.shuffle(edit mixed)
  mixed
}
