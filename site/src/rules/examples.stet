// Shows what a wrong class's forms are for, by putting one of its nouns in the same sentence.
import ./classes { Class }
import ./course { Course, Frame, Noun, Sentence }
import ./diagnosis { fits_all }
import ./marked { MarkedSentence }
import ./recalls { due_recalls }
import ./record { Record, membership_of }
import ./schedule { Day }

// An example for each class that she followed in this frame. If several fit and one of them has no
// example, there are none, since the rest would tell her which she meant.
pub fn examples_for(
  course: Course,
  record: Record,
  frame: Frame,
  marked: MarkedSentence,
  today: Day,
) -> List<Sentence> {
  claim if marked.verdict is :wrong_class(followed) {
    has_all = every class in followed {
      any noun in course.nouns { noun.class == class and will_do(record, frame, noun, today) }
    }

    if has_all { result.map(example => example.noun.class) == followed } else { result.is_empty() }
  } else {
    result.is_empty()
  }

  claim every example in result { is_best(course, record, frame, example, today) }

  // One harm is to give away a recall that's waiting.
  claim every example in result {
    not due_recalls(record, course, today).has(membership_of(example.noun))
  }

  // Another is to take shared forms as evidence for just some of their classes.
  claim if marked.named is none and not result.is_empty() {
    every class: Class {
      fits_all(marked.concords, class, marked.answers)
        == any example in result { example.noun.class == class }
    }
  }

  :wrong_class(followed) = marked.verdict else return []
  examples = followed.filter_map(class => example_of(course, record, frame, class, today))
  if examples.size == followed.size { examples } else { [] }
}

// A noun whose recall is due would be given away.
fn example_of(course: Course, record: Record, frame: Frame, class: Class, today: Day) -> Sentence? {
  claim (result is not none)
    == any noun in course.nouns { noun.class == class and will_do(record, frame, noun, today) }
  claim if result is some(example) {
    example.noun.class == class and is_best(course, record, frame, example, today)
  }

  usable = course.nouns.filter(
    noun => noun.class == class
      and not record.is_due(membership_of(noun), today)
      and Sentence.of(noun, frame) is not none
  )

  never_missed = usable.first_where(noun => not record.mistakes.has(membership_of(noun)))
  Sentence.of(never_missed else try usable.first(), frame)
}

spec fn was_missed(record: Record, noun: Noun) -> Bool {
  record.mistakes.has(:noun(noun.word, noun.class))
}

spec fn will_do(record: Record, frame: Frame, noun: Noun, today: Day) -> Bool {
  noun.is_approved
    and frame.is_approved
    and frame.nouns.has(noun.word)
    and not (was_missed(record, noun) and record.schedule(membership_of(noun)).can_pass_on(today))
}

// Of its class's nouns that will do, one that she has never missed comes first, and then the
// earliest in the tables.
spec fn is_best(
  course: Course,
  record: Record,
  frame: Frame,
  example: Sentence,
  today: Day,
) -> Bool {
  example.frame == frame
    and will_do(record, frame, example.noun, today)
    and any at, noun in course.nouns {
      noun == example.noun and every other_at, other in course.nouns {
        if other.class == noun.class and will_do(record, frame, other, today) {
          if was_missed(record, other) == was_missed(record, noun) {
            at <= other_at
          } else {
            was_missed(record, other)
          }
        }
      }
    }
}
