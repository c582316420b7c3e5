// The kinds of exercise, and the terms in which claims say that one is fit to deal.
import ./classes { Class, Link }
import ./course { Course, Noun, Sentence }
import ./record { Record, Weakness, membership_of }
import ./schedule { Day }

// One frame with two nouns. The learner is given `before`, and has to make it into `after`.
pub data Swap { before: Sentence, after: Sentence }

pub type Exercise =
  | repair(Swap)
  | fill_in(sentence: Sentence, link: Link)
  | pick_classmate(noun: Noun, choices: List<Noun>)
  | name_class(Noun)

// Both sentences are the course's, in one frame, and the old one's forms won't all do for the new
// noun.
internal spec fn is_fair(course: Course, swap: Swap) -> Bool {
  (before, after, concords) = (swap.before, swap.after, course.concords)
  course.allows(before)
    and course.allows(after)
    and before.frame == after.frame
    and any link in after.frame.pattern.links {
      not concords.accepts(after.noun.class, link, concords.form(before.noun.class, link))
    }
}

internal spec fn has_no_swap(course: Course, noun: Noun) -> Bool {
  every swap: Swap { not (is_fair(course, swap) and swap.after.noun == noun) }
}

internal spec fn is_approved_in(course: Course, noun: Noun) -> Bool {
  course.nouns.has(noun) and noun.is_approved
}

internal spec fn uses_form(course: Course, sentence: Sentence, class: Class, link: Link) -> Bool {
  course.allows(sentence)
    and sentence.noun.class == class
    and sentence.frame.pattern.links.has(link)
}

// The exercise is about this weakness, and shows nothing that the course doesn't approve.
internal spec fn is_drill_of(course: Course, weakness: Weakness, exercise: Exercise) -> Bool {
  match exercise {
    :repair(swap) => weakness == membership_of(swap.after.noun) and is_fair(course, swap)
    :fill_in(sentence, link) => weakness == :form(sentence.noun.class, link)
      and uses_form(course, sentence, sentence.noun.class, link)
    :pick_classmate(noun, choices) => weakness == membership_of(noun)
      and is_approved_in(course, noun)
      and has_one_classmate(course, noun, choices)
    :name_class(noun) => weakness == membership_of(noun) and is_approved_in(course, noun)
  }
}

internal spec fn has_one_classmate(course: Course, noun: Noun, choices: [Noun]) -> Bool {
  2 <= choices.size <= 4
    and choices.count(choice => choice.class == noun.class) == 1
    and every choice in choices { is_approved_in(course, choice) and choice.word != noun.word }
}

internal spec fn has_open_weakness(record: Record, sentence: Sentence) -> Bool {
  record.is_open(membership_of(sentence.noun))
    or any link in sentence.frame.pattern.links { record.is_open(:form(sentence.noun.class, link)) }
}

internal spec fn awaits_recall(record: Record, noun: Noun, today: Day) -> Bool {
  weakness = Weakness.noun(noun.word, noun.class)
  record.mistakes.has(weakness) and record.schedule(weakness).can_pass_on(today)
}

// The harm is to show the class of a noun whose recall is due. That's never done by a choice, and
// by a sentence only if every noun that could take its place is due too.
internal spec fn spares_due_nouns(
  course: Course,
  record: Record,
  today: Day,
  exercise: Exercise,
) -> Bool {
  match exercise {
    :repair(swap) => not awaits_recall(record, swap.before.noun, today) or every other: Swap {
      if is_fair(course, other) and other.after == swap.after {
        awaits_recall(record, other.before.noun, today)
      }
    }
    :fill_in(sentence, link) => not awaits_recall(record, sentence.noun, today)
      or every other: Sentence {
        if uses_form(course, other, sentence.noun.class, link) {
          awaits_recall(record, other.noun, today)
        }
      }
    :pick_classmate(_, choices) => every choice in choices {
      not awaits_recall(record, choice, today)
    }
    :name_class(_) => true
  }
}
