// Shows what a wrong class's forms are for, by putting one of its nouns in the same sentence.
import ./classes { Class }
import ./course { Course, Frame, Sentence }
import ./recalls { is_recall_due }
import ./record { MarkedSentence, Record, membership_of }
import ./schedule { Day }

// An example for each class that she followed in this frame. If several fit and one of them has no
// example, there are none, since the rest would tell her which she meant.
pub fn examples_for(
  course: Course,
  record: Record,
  frame: Frame,
  marked: MarkedSentence,
  today: Day,
) -> List<Sentence> {
  :wrong_class(followed) = marked.verdict else return []
  examples = followed.filter_map(class => example_of(course, record, frame, class, today))
  if examples.size == followed.size { examples } else { [] }
}

// A noun whose recall is due would be given away.
fn example_of(course: Course, record: Record, frame: Frame, class: Class, today: Day) -> Sentence? {
  usable = course.nouns.filter(
    noun => noun.class == class
      and not is_recall_due(record, membership_of(noun), today)
      and Sentence.of(noun, frame) is not none
  )

  never_missed = usable.first_where(noun => not record.mistakes.has(membership_of(noun)))
  Sentence.of(never_missed else try usable.first(), frame)
}
