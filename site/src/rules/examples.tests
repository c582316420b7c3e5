import ../helpers { arrived, starter_noun }
import ./course { Noun }
import ./diagnosis { Answer }
import ./starter_course { starter_course }

const today = 5

fn marked_for(word: Str, possessive: Str, subject: Str) -> MarkedSentence {
  answers = [
    Answer { link: :possessive, spelling: possessive },
    Answer { link: :subject, spelling: subject },
  ]

  var record = Record()
  record.mark_sentence(starter_course().concords, starter_noun(word), answers, today)
}

fn shown(course: Course, record: Record, marked: MarkedSentence) -> List<Text> {
  examples_for(course, record, course.frames[arrived], marked, today)
    .map(example => example.noun.word)
}

test "each class that fits her forms has an example, and no other verdict has one" {
  (possessive, subject, words) = each<(Str, Str, List<Text>)>(
    ("sa", "si", ["isicelo"]),
    ("wa", "u", ["umphathi", "umyalezo"]),
    ("ya", "i", ["imiyalezo", "imali"]),
    // No noun of class 14 is ticked for this frame.
    ("ba", "bu", []),
    ("la", "li", []),
    ("la", "lu", []),
    ("x", "y", []),
  )

  expect shown(starter_course(), Record(), marked_for("ikhadi", possessive, subject)) == words
}

test "a class that she names has an example, even if another has the same forms" {
  (named, words) = each<(Class, List<Text>)>((:c3, ["umyalezo"]), (:c9, ["imali"]), (:c5, []))
  var record = Record()
  settled = record.settle(marked_for("ikhadi", "x", "y"), named, today) else panic("it's unclear")
  expect shown(starter_course(), record, settled) == words
}

test "if one of the classes that fit has no noun that will do, the other isn't picked out" {
  var record = Record()
  for word in ["umyalezo", "umshini"] { record.mark_class(starter_noun(word), :c1, today - 1) }
  expect shown(starter_course(), record, marked_for("ikhadi", "wa", "u")).is_empty()
}

// How things stand with one noun of class 7.
type Candidate = unapproved | unticked | due | missed_today | passed_today | never_missed

test "of the nouns that will do, it's the first that she has never missed, or else the first" {
  candidates = [each(Candidate.all), each(Candidate.all), each(Candidate.all)]
  var course = starter_course(), record = Record()
  course.nouns.retain(noun => noun.class != :c7)

  // The tables' order is neither the alphabet's nor that of the ticks.
  words: List<Text> = ["isiguli", "isicelo", "isikhalazo"]
  course.frames[arrived].nouns = []
  for at, candidate in candidates {
    noun = Noun { ..starter_noun(words[at]), is_approved: candidate is not :unapproved }
    course.nouns.push(noun)
    if candidate is not :unticked { course.frames[arrived].nouns.insert(0, noun.word) }
    if candidate is :due | :passed_today { record.mark_class(noun, :c1, today - 1) }
    if candidate is :missed_today { record.mark_class(noun, :c1, today) }
    if candidate is :passed_today { record.mark_class(noun, :c7, today, is_recall: true) }
  }

  best = candidates.find(:never_missed).map(at => words[at])
  next_best = candidates.find_where(candidate => candidate is :missed_today | :passed_today)
  expected: List<Text> = match (best, next_best) {
    (some(word), _) => [word]
    (none, some(at)) => [words[at]]
    (none, none) => []
  }

  expect shown(course, record, marked_for("ikhadi", "sa", "si")) == expected
}
