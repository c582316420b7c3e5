import json
import ./standard_forms { standard_forms }

const today = 1

const card = Noun {
  word: "ikhadi",
  meaning: "card",
  is_plural: false,
  class: :c5,
  is_approved: true,
}

const money = Noun { ..card, word: "imali", meaning: "money", class: :c9 }

fn answers_of(possessive: Str, subject: Str, object: Str) -> List<Answer> {
  [
    Answer { link: :possessive, spelling: possessive },
    Answer { link: :subject, spelling: subject },
    Answer { link: :object, spelling: object },
  ]
}

fn Record.try_card(edit self, possessive: Str, subject: Str, object: Str) {
  _ = @mark_sentence(standard_forms, card, answers_of(possessive, subject, object), today)
}

fn Record.try_possessive(edit self, spelling: Str) -> Bool {
  @mark_form(standard_forms, :c5, Answer { link: :possessive, spelling }, today)
}

test "three words that follow one wrong class are one mistake" {
  var record = Record()
  record.try_card("ya", "i", "yi")
  expect record.mistakes.keys() == [:noun("ikhadi", :c5)] and record.mistakes.values() == [1]
  expect record.mixups.keys() == [Mixup { word: "ikhadi", class: :c5, followed: [:c4, :c9] }]
  expect record.drill == Drill { weakness: :noun("ikhadi", :c5), steps_done: 0 }
}

test "of two wrong forms, the one that's missed more often is drilled" {
  var record = Record()
  record.try_card("li", "li", "li")
  record.try_card("li", "li", "lu")
  expect record.count(:form(:c5, :possessive)) == 2 and record.count(:form(:c5, :object)) == 1
  expect record.count(membership_of(card)) == 0
  expect record.is_drilling(:form(:c5, :possessive))
}

test "an unclear sentence is settled by the class that she names" {
  answers = answers_of("ya", "i", "i")
  var knew = Record(), guessed = Record()
  marked = knew.mark_sentence(standard_forms, money, answers, today)
  expect marked.verdict == :unclear
  expect knew.settle(marked, :c9, today)?.verdict == Verdict.wrong_forms
  expect knew.mistakes.keys() == [:form(:c9, :object)] and knew.is_drilling(:form(:c9, :object))
  expect guessed.settle(marked, :c4, today)?.verdict == Verdict.wrong_class([:c4])
  expect guessed.mistakes.keys() == [membership_of(money)]
}

test "a sentence that already has a verdict can't be settled, or settled again" {
  var record = Record()
  right = record.mark_sentence(standard_forms, card, answers_of("la", "li", "li"), today)
  wrong_class = record.mark_sentence(standard_forms, card, answers_of("wa", "u", "m"), today)
  wrong_form = record.mark_sentence(standard_forms, card, answers_of("li", "li", "li"), today)
  unclear = record.mark_sentence(standard_forms, card, answers_of("x", "y", "z"), today)
  settled = record.settle(unclear, each(Class.c1, :c5), today) else panic("it was unclear")
  before = copy record
  for marked in [right, wrong_class, wrong_form, settled] {
    expect record.settle(marked, :c1, today) is none and record.settle(marked, :c5, today) is none
  }

  expect record == before
}

test "a form is mended by three right answers in a row, until it's missed again" {
  var record = Record()
  record.try_card("li", "li", "li")
  expect record.try_possessive("la") and record.try_possessive("la")
  expect not record.try_possessive("wa")
  expect record.try_possessive("la") and record.try_possessive("la")
  expect record.mended.is_empty() and record.mistakes.values() == [2]
  expect record.try_possessive("la")
  expect record.mended.has(:form(:c5, :possessive)) and record.drill is none
  record.try_card("li", "li", "li")
  expect record.mended.is_empty()
}

test "a noun's drill ends only when she names its class" {
  var record = Record()
  record.try_card("wa", "u", "m")
  record.mark_class(card, :c5, today)
  for _ in 0..3 { record.try_card("la", "li", "li") }
  expect record.drill?.steps_done == 2
  record.mark_class(card, :c5, today)
  expect record.mended.has(membership_of(card)) and record.drill is none
}

test "a slip of form is counted during a noun's drill, which goes on" {
  var record = Record()
  record.try_card("wa", "u", "m")
  record.mark_class(card, :c5, today)
  record.try_card("li", "li", "li")
  expect record.count(:form(:c5, :possessive)) == 1
  expect record.drill == Drill { weakness: membership_of(card), steps_done: 1 }
}

test "another noun's right answer doesn't advance a drill" {
  var record = Record()
  record.try_card("wa", "u", "m")
  record.mark_class(money, :c9, today)
  expect record.drill?.steps_done == 0
}

type Topic = card_class | money_class | card_possessive
type Step = drill(Topic) | leave | right(Topic, times: Times) | wrong(Topic)
type Times = Int where 1 <= it <= 4

table weakness_of(topic: Topic) -> Weakness {
  :card_class      => :noun("ikhadi", :c5)
  :money_class     => :noun("imali", :c9)
  :card_possessive => :form(:c5, :possessive)
}

fn Record.answer(edit self, topic: Topic, is_right: Bool) {
  match topic {
    :card_class => @mark_class(card, if is_right { :c5 } else { :c1 }, today)
    :money_class => @mark_class(money, if is_right { :c9 } else { :c4 }, today)
    :card_possessive => _ = @try_possessive(if is_right { "la" } else { "wa" })
  }
}

// Reads the answer off the whole history, where the record keeps only a count. A topic is mended
// if, since it was last missed, one of its drills got three right answers before another began.
fn is_mended_by(history: [Step], topic: Topic) -> Bool {
  last_miss = history.find_last_where(step => step == :wrong(topic)) else 0
  for start in last_miss..history.size {
    if history[start] != :drill(topic) and history[start] != :wrong(topic) { continue }
    var right_answers = 0
    for step in history[start + 1..] {
      :right(answered, times) = step else break
      if answered == topic { right_answers += times }
    }

    if right_answers >= 3 { return true }
  }

  false
}

test "in any history, just three right answers in a row mend a weakness" (steps: List<Step>) {
  var record = Record()
  for at, step in steps {
    match step {
      :drill(topic) => record.start_drill(weakness_of(topic))
      :leave => record.leave_drill()
      :right(topic, times) => for _ in 0..times { record.answer(topic, true) }
      :wrong(topic) => record.answer(topic, false)
    }

    for topic in Topic.all {
      expect record.mended.has(weakness_of(topic)) == is_mended_by(steps[..at + 1], topic)
    }
  }
}

test "a record reads back from JSON" {
  var record = Record()
  record.try_card("wa", "u", "m")
  for _ in 0..3 { record.mark_class(card, :c5, today) }
  record.try_card("li", "li", "li")
  expect json.try_decode<Record>(json.encode(record)) == record
}

test "each kind of mistake makes just what was missed due the next day" {
  (forms, missed) = each<([Str; 3], List<Weakness>)>(
    (["wa", "u", "m"], [:noun("ikhadi", :c5)]),
    (["li", "li", "lu"], [:form(:c5, :possessive), :form(:c5, :object)]),
  )

  var record = Record()
  record.try_card(forms[0], forms[1], forms[2])
  expect record.schedules.keys() == missed
  expect missed.all(weakness => record.schedule(weakness).next_day(today) == today + 1)
}

test "any answer to a step of a noun's drill puts its due recall off, but starting one doesn't" {
  var record = Record()
  record.try_card("wa", "u", "m")
  record.start_drill(membership_of(card))
  expect record.schedule(membership_of(card)).is_due(5)
  match each("class", "right", "slip", "asked") {
    "class" => record.mark_class(card, :c5, 5)
    "right" => _ = record.mark_sentence(standard_forms, card, answers_of("la", "li", "li"), 5)
    "slip" => _ = record.mark_sentence(standard_forms, card, answers_of("la", "li", "lu"), 5)
    else => {
      unclear = record.mark_sentence(standard_forms, card, answers_of("x", "y", "z"), 5)
      _ = record.settle(unclear, :c5, 5)
    }
  }

  expect record.schedule(membership_of(card)).next_day(5) == 6
  expect record.schedule(membership_of(card)).passed == 0
}

test "a right sentence in a round leaves its noun's recall due" {
  var record = Record()
  record.try_card("wa", "u", "m")
  record.leave_drill()
  _ = record.mark_sentence(standard_forms, card, answers_of("la", "li", "li"), 5)
  expect record.schedule(membership_of(card)).is_due(5)
}
