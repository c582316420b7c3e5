// Chooses the next exercise. Its parts deal the round, and the drills and recalls.
import random { Rng }
import ./classes { Class, Link }
import ./course { Course, Noun, Sentence }
import ./exercises {
  Exercise, Swap, awaits_recall, has_no_swap, has_one_classmate, has_open_weakness, is_approved_in,
  is_drill_of, is_fair, spares_due_nouns,
}
import ./record { Record, Weakness, membership_of }
import ./schedule { Day }
import ./supply { can_drill, openings_in, reads_alike, sentences_using, swappable_sentences }

part dealer/round, dealer/drills

// All that the choice depends on. `previous` is the sentence that she had last.
pub type Dealer {
  course: read Course,
  record: read Record,
  today: Day,
  previous: Sentence?,
  rng: Rng,
}
  // Dealing only uses up random numbers.
  claim every method { identical(self, Dealer { ..old self, rng: @rng }) }

pub fn Dealer.new(
  course: Course,
  record: Record,
  today: Day,
  seed: Int,
  previous: Sentence? = none,
) -> Dealer {
  claim identical(result.course, course) and identical(result.record, record)
  claim result.today == today and result.previous == previous

  Dealer { course, record, today, previous, rng: random.new(seed) }
}

// A swap into the first of these sentences that can have one. It always leaves something to repair.
fn Dealer.first_swap(edit self, sentences: [Sentence]) -> Swap? {
  proved require every sentence in sentences { @course.allows(sentence) }
  claim if result is some(swap) { is_fair(@course, swap) and sentences.has(swap.after) }
  claim if result is some(swap) { spares_due_nouns(@course, @record, @today, :repair(swap)) }
  claim if result is none {
    every swap: Swap { not (is_fair(@course, swap) and sentences.has(swap.after)) }
  }

  for after in sentences {
    starts = @course.sentences_in(after.frame).filter(
      before => not reads_alike(@course.concords, after.frame, before.noun.class, after.noun.class)
    )

    prove every swap: Swap {
      if is_fair(@course, swap) and swap.after == after { starts.has(swap.before) }
    }

    not_due = starts.filter(before => not @record.is_due(membership_of(before.noun), @today))
    if @rng.choice(if not_due.is_empty() { starts } else { not_due }) is some(before) {
      return Swap { before, after }
    }
  }

  none
}

fn Dealer.repeats_noun(self, noun: Noun) -> Bool { noun.word == @previous?.noun.word }

fn Dealer.repeats_frame(self, sentence: Sentence) -> Bool {
  sentence.frame.pattern.text == @previous?.frame.pattern.text
}

fn Dealer.shuffled<T>(edit self, take items: List<T>) -> List<T> {
  claim is_permutation(result, old items)

  var mixed = items
  @rng.shuffle(edit mixed)
  mixed
}
