import ../helpers { starter_noun }
import ./course { Noun }
import ./diagnosis { Answer }
import ./editing { remove_noun }
import ./starter_course { starter_course }

const today = 1

fn repair(edit record: Record, noun: Noun, possessive: Str, subject: Str) {
  _ = record.mark_sentence(
    starter_course().concords,
    noun,
    [
      Answer { link: :possessive, spelling: possessive },
      Answer { link: :subject, spelling: subject },
    ],
    today,
  )
}

test "whatever the noun's class, shared forms make a habit of all the classes that have them" {
  shared: List<(Str, Str, List<Class>)> = [
    ("wa", "u", [:c1, :c3]),
    ("ya", "i", [:c4, :c9]),
    ("za", "zi", [:c8, :c10]),
  ]

  for noun in starter_course().nouns {
    for (possessive, subject, followed) in shared {
      var record = Record()
      repair(edit record, noun, possessive, subject)
      habit = Habit { followed, times: 1, words: [noun.word] }
      expected: List<Habit> = if followed.has(noun.class) { [] } else { [habit] }
      expect habits(record, starter_course()) == expected
    }
  }
}

test "a habit of one class is kept apart from one that it shares, and loses a removed noun" {
  var record = Record(), course = starter_course()
  repair(edit record, starter_noun("ikhadi"), "wa", "u")
  for word in ["ikhadi", "imali", "imali"] {
    _ = record.mark_sentence(
      course.concords,
      starter_noun(word),
      [Answer { link: :subject, spelling: "u" }, Answer { link: :object, spelling: "m" }],
      today,
    )
  }

  shared = Habit { followed: [:c1, :c3], times: 1, words: ["ikhadi"] }
  expect habits(record, course)
    == [Habit { followed: [:c1], times: 3, words: ["ikhadi", "imali"] }, shared]

  remove_noun(edit course, "imali")
  expect habits(record, course) == [shared, Habit { followed: [:c1], times: 1, words: ["ikhadi"] }]
}
