// Which exercises the tables can supply, whoever is practicing.
import ./classes { Class, Concords, Link }
import ./course { Course, Frame, Noun, Sentence }
import ./exercises { Swap, is_fair, uses_form }
import ./record { Weakness, membership_of }

// Whether the tables have an exercise for this weakness's drill, and so for its recall.
pub fn can_drill(course: Course, weakness: Weakness) -> Bool {
  claim result == match weakness {
    :noun(_, _) => any noun in course.nouns { noun.is_approved and membership_of(noun) == weakness }
    :form(class, link) => any sentence: Sentence { uses_form(course, sentence, class, link) }
  }

  match weakness {
    :noun(word, class) =>
      course.noun(word) is some(noun) and noun.is_approved and noun.class == class
    :form(class, link) => has_sentence_using(course, class, link)
  }
}

// This is asked about every missed form after each answer. Looking for each noun among each frame's
// ticks would be slow, so a set of the class's words first rules out the frames that have none.
fn has_sentence_using(course: Course, class: Class, link: Link) -> Bool {
  claim result == any sentence: Sentence { uses_form(course, sentence, class, link) }

  nouns = course.nouns.filter(noun => noun.is_approved and noun.class == class)
  words = Set.of(nouns.map(noun => noun.word))
  course.frames.any(
    frame => frame.is_approved
      and frame.pattern.links.has(link)
      and frame.nouns.any(word => words.has(word))
      and nouns.any(noun => Sentence.of(noun, frame) is not none)
  )
}

internal fn sentences_using(course: Course, class: Class, link: Link) -> List<Sentence> {
  claim every sentence: Sentence {
    result.has(sentence) == uses_form(course, sentence, class, link)
  }

  var found = List<Sentence>()
  for at, noun in course.nouns {
    invariant every sentence: Sentence {
      found.has(sentence)
        == (uses_form(course, sentence, class, link) and course.nouns[..at].has(sentence.noun))
    }

    if noun.class != class { continue }
    found += course.sentences_with(noun).filter(sentence => sentence.frame.pattern.links.has(link))
  }

  found
}

// A frame, and the classes for which one of its sentences would need repair. Whether a noun can be
// swapped in depends only on its class, so this is worked out once for all the nouns.
internal data Opening { frame: read Frame, classes: List<Class> }

// They're the course's frames, and leave out no swap.
spec fn are_openings_of(course: Course, openings: [Opening]) -> Bool {
  openings.size == course.frames.size and every at, opening in openings {
    opening.frame == course.frames[at] and every swap: Swap {
      if is_fair(course, swap) and swap.after.frame == opening.frame {
        opening.classes.has(swap.after.noun.class)
      }
    }
  }
}

internal fn openings_in(course: Course) -> List<Opening> {
  claim are_openings_of(course, result)

  course.frames.map(frame => Opening { frame, classes: classes_to_swap_in(course, frame) })
}

fn classes_to_swap_in(course: Course, frame: Frame) -> List<Class> {
  claim every swap: Swap {
    if is_fair(course, swap) and swap.after.frame == frame { result.has(swap.after.noun.class) }
  }

  present = course.classes_in(frame)
  prove every swap: Swap {
    if is_fair(course, swap) and swap.after.frame == frame {
      present.has(swap.before.noun.class)
        and not reads_alike(course.concords, frame, swap.before.noun.class, swap.after.noun.class)
    }
  }

  Class.all.filter(to => present.any(from => not reads_alike(course.concords, frame, from, to)))
}

// The sentences with this noun that a swap can end in.
internal fn swappable_sentences(openings: [Opening], noun: Noun) -> List<Sentence> {
  claim every sentence: Sentence {
    result.has(sentence)
      == (sentence.noun == noun and any opening in openings {
        opening.frame == sentence.frame and opening.classes.has(noun.class)
      })
  }

  openings.filter_map(opening => if opening.classes.has(noun.class) {
    Sentence.of(noun, opening.frame)
  } else {
    none
  })
}

// Whether the frame's forms for a noun of class `from` would also be right for one of class `to`.
internal fn reads_alike(concords: Concords, frame: Frame, from: Class, to: Class) -> Bool {
  frame.pattern.links.all(link => concords.accepts(to, link, concords.form(from, link)))
}
