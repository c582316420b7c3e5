import json
import ../helpers { starter_noun }
import ./diagnosis { Answer }
import ./editing { approve_noun }
import ./starter_course { starter_course }

const manager = Weakness.noun("umphathi", :c1)
const card = Weakness.noun("ikhadi", :c5)
const subject = Weakness.form(:c7, :subject)

fn record_mistake(edit record: Record, weakness: Weakness, day: Day) {
  match weakness {
    :noun(word, _) => record.mark_class(starter_noun(word), :c15, day)
    :form(class, link) =>
      _ = record.mark_form(starter_course().concords, class, Answer { link, spelling: "x" }, day)
  }
}

// They're missed in another order than they come in.
fn three_missed() -> Record {
  var record = Record()
  for (weakness, day) in [(subject, 1), (card, 4), (manager, 2)] {
    record_mistake(edit record, weakness, day)
  }

  record
}

test "nouns come before forms, each with the longest overdue first" {
  (today, due) = each<(Int, List<Weakness>)>(
    (1, []),
    (2, [subject]),
    (4, [manager, subject]),
    (6, [manager, card, subject]),
  )

  expect due_recalls(three_missed(), starter_course(), today) == due
  expect next_recall_day(three_missed(), starter_course(), today) == max(today, 2)
}

test "a recall that the tables can't supply is neither due nor next" {
  var course = starter_course()
  approve_noun(edit course, "umphathi", false)
  for edit frame in course.frames { frame.is_approved = not frame.pattern.links.has(:subject) }
  expect due_recalls(three_missed(), course, 6) == [card]
  expect next_recall_day(three_missed(), course, 1) == 5
  approve_noun(edit course, "ikhadi", false)
  expect next_recall_day(three_missed(), course, 6) is none
}

test "a weakness that was saved with no date is the longest overdue" {
  var record = json.decode<Record>(
    `{"mistakes":[[{"noun":["umphathi","c1"]},1],[{"noun":["ikhadi","c5"]},2]]}`
  )
  expect due_recalls(record, starter_course(), 1).size == 2
  record_mistake(edit record, manager, 1)
  expect due_recalls(record, starter_course(), 2) == [card, manager]
}
