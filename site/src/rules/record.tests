import json
import ./standard_forms { standard_forms }

const today = 1

const card = Noun {
  word: "ikhadi",
  meaning: "card",
  is_plural: false,
  class: :c5,
  is_approved: true,
}

const money = Noun { ..card, word: "imali", meaning: "money", class: :c9 }

fn answers_of(possessive: Str, subject: Str, object: Str) -> List<Answer> {
  [
    Answer { link: :possessive, spelling: possessive },
    Answer { link: :subject, spelling: subject },
    Answer { link: :object, spelling: object },
  ]
}

fn Record.try_card(edit self, possessive: Str, subject: Str, object: Str) {
  _ = @mark_sentence(standard_forms, card, answers_of(possessive, subject, object), today)
}

fn Record.try_possessive(edit self, spelling: Str) -> Bool {
  @mark_form(standard_forms, :c5, Answer { link: :possessive, spelling }, today)
}

test "three words that follow one wrong class are one mistake" {
  var record = Record()
  record.try_card("ya", "i", "yi")
  expect record.mistakes.keys() == [:noun("ikhadi", :c5)] and record.mistakes.values() == [1]
  expect record.mixups.keys() == [Mixup { word: "ikhadi", class: :c5, followed: [:c4, :c9] }]
  expect record.drill == Drill { weakness: :noun("ikhadi", :c5), steps_done: 0 }
}

test "of two wrong forms, the one that's missed more often is drilled" {
  var record = Record()
  record.try_card("li", "li", "li")
  record.try_card("li", "li", "lu")
  expect record.count(:form(:c5, :possessive)) == 2 and record.count(:form(:c5, :object)) == 1
  expect record.count(membership_of(card)) == 0
  expect record.is_drilling(:form(:c5, :possessive))
}

test "an unclear sentence is settled by the class that she names" {
  answers = answers_of("ya", "i", "i")
  var knew = Record(), guessed = Record()
  marked = knew.mark_sentence(standard_forms, money, answers, today)
  expect marked.verdict == :unclear
  expect knew.settle(marked, :c9, today)?.verdict == Verdict.wrong_forms
  expect knew.mistakes.keys() == [:form(:c9, :object)] and knew.is_drilling(:form(:c9, :object))
  expect guessed.settle(marked, :c4, today)?.verdict == Verdict.wrong_class([:c4])
  expect guessed.mistakes.keys() == [membership_of(money)]
}

test "a sentence that already has a verdict can't be settled, or settled again" {
  var record = Record()
  right = record.mark_sentence(standard_forms, card, answers_of("la", "li", "li"), today)
  wrong_class = record.mark_sentence(standard_forms, card, answers_of("wa", "u", "m"), today)
  wrong_form = record.mark_sentence(standard_forms, card, answers_of("li", "li", "li"), today)
  unclear = record.mark_sentence(standard_forms, card, answers_of("x", "y", "z"), today)
  settled = record.settle(unclear, each(Class.c1, :c5), today) else panic("it was unclear")
  before = copy record
  for marked in [right, wrong_class, wrong_form, settled] {
    expect record.settle(marked, :c1, today) is none and record.settle(marked, :c5, today) is none
  }

  expect record == before
}

test "a form is mended by three right answers in a row, until it's missed again" {
  var record = Record()
  record.try_card("li", "li", "li")
  expect record.try_possessive("la") and record.try_possessive("la")
  expect not record.try_possessive("wa")
  expect record.try_possessive("la") and record.try_possessive("la")
  expect record.mended.is_empty() and record.mistakes.values() == [2]
  expect record.try_possessive("la")
  expect record.mended.has(:form(:c5, :possessive)) and record.drill is none
  record.try_card("li", "li", "li")
  expect record.mended.is_empty()
}

test "a noun's drill ends only when she names its class" {
  var record = Record()
  record.try_card("wa", "u", "m")
  record.mark_class(card, :c5, today)
  for _ in 0..3 { record.try_card("la", "li", "li") }
  expect record.drill?.steps_done == 2
  record.mark_class(card, :c5, today)
  expect record.mended.has(membership_of(card)) and record.drill is none
}

test "a slip of form is counted during a noun's drill, which goes on" {
  var record = Record()
  record.try_card("wa", "u", "m")
  record.mark_class(card, :c5, today)
  record.try_card("li", "li", "li")
  expect record.count(:form(:c5, :possessive)) == 1
  expect record.drill == Drill { weakness: membership_of(card), steps_done: 1 }
}

test "another noun's right answer doesn't advance a drill" {
  var record = Record()
  record.try_card("wa", "u", "m")
  record.mark_class(money, :c9, today)
  expect record.drill?.steps_done == 0
}

type Topic = card_class | money_class | card_possessive
type Step = drill(Topic) | leave | right(Topic, times: Times) | wrong(Topic)
type Times = Int where 1 <= it <= 4

table weakness_of(topic: Topic) -> Weakness {
  :card_class      => :noun("ikhadi", :c5)
  :money_class     => :noun("imali", :c9)
  :card_possessive => :form(:c5, :possessive)
}

fn Record.answer(edit self, topic: Topic, is_right: Bool) {
  match topic {
    :card_class => @mark_class(card, if is_right { :c5 } else { :c1 }, today)
    :money_class => @mark_class(money, if is_right { :c9 } else { :c4 }, today)
    :card_possessive => _ = @try_possessive(if is_right { "la" } else { "wa" })
  }
}

// Reads the answer off the whole history, where the record keeps only a count. A topic is mended
// if, since it was last missed, one of its drills got three right answers before another began.
fn is_mended_by(history: [Step], topic: Topic) -> Bool {
  last_miss = history.find_last_where(step => step == :wrong(topic)) else 0
  for start in last_miss..history.size {
    if history[start] != :drill(topic) and history[start] != :wrong(topic) { continue }
    var right_answers = 0
    for step in history[start + 1..] {
      :right(answered, times) = step else break
      if answered == topic { right_answers += times }
    }

    if right_answers >= 3 { return true }
  }

  false
}

test "in any history, just three right answers in a row mend a weakness" (steps: List<Step>) {
  var record = Record()
  for at, step in steps {
    match step {
      :drill(topic) => record.start_drill(weakness_of(topic))
      :leave => record.leave_drill()
      :right(topic, times) => for _ in 0..times { record.answer(topic, true) }
      :wrong(topic) => record.answer(topic, false)
    }

    for topic in Topic.all {
      expect record.mended.has(weakness_of(topic)) == is_mended_by(steps[..at + 1], topic)
    }
  }
}

test "a record reads back from JSON" {
  var record = Record()
  record.try_card("wa", "u", "m")
  for _ in 0..3 { record.mark_class(card, :c5, today) }
  record.try_card("li", "li", "li")
  expect json.try_decode<Record>(json.encode(record)) == record
}

test "each kind of mistake makes just what was missed due the next day" {
  (forms, missed) = each<([Str; 3], List<Weakness>)>(
    (["wa", "u", "m"], [:noun("ikhadi", :c5)]),
    (["li", "li", "lu"], [:form(:c5, :possessive), :form(:c5, :object)]),
  )

  var record = Record()
  record.try_card(forms[0], forms[1], forms[2])
  expect record.schedules.keys() == missed
  expect missed.all(weakness => record.schedule(weakness).next_day(today) == today + 1)
}

test "any answer to a step of a noun's drill puts its due recall off, but starting one doesn't" {
  var record = Record()
  record.try_card("wa", "u", "m")
  record.start_drill(membership_of(card))
  expect record.is_due(membership_of(card), 5)
  match each("class", "right", "slip", "asked") {
    "class" => record.mark_class(card, :c5, 5)
    "right" => _ = record.mark_sentence(standard_forms, card, answers_of("la", "li", "li"), 5)
    "slip" => _ = record.mark_sentence(standard_forms, card, answers_of("la", "li", "lu"), 5)
    else => {
      unclear = record.mark_sentence(standard_forms, card, answers_of("x", "y", "z"), 5)
      _ = record.settle(unclear, :c5, 5)
    }
  }

  expect record.schedule(membership_of(card)).next_day(5) == 6
  expect record.schedule(membership_of(card)).passed == 0
}

test "only what she has missed is ever due" {
  record = with_card_due()
  expect record.is_due(membership_of(card), 2) and not record.is_due(membership_of(money), 2)
}

test "a right sentence in a round leaves its noun's recall due" {
  var record = Record()
  record.try_card("wa", "u", "m")
  record.leave_drill()
  _ = record.mark_sentence(standard_forms, card, answers_of("la", "li", "li"), 5)
  expect record.is_due(membership_of(card), 5)
}

// The card was put in the wrong class on day 1, and its drill was left.
fn with_card_due() -> Record {
  var record = Record()
  record.try_card("wa", "u", "m")
  record.leave_drill()
  record
}

test "a noun's recall passes if the sentence is right, or only her forms are blamed" {
  (object, missed) = each<(Str, List<Weakness>)>(("li", []), ("lu", [:form(:c5, :object)]))
  var record = with_card_due()
  _ = record.mark_sentence(standard_forms, card, answers_of("la", "li", object), 2, is_recall: true)
  expect record.standing(membership_of(card)) == :mended
  expect record.schedule(membership_of(card)).next_day(2) == 5
  expect record.mistakes.keys()[1..] == missed and record.drill?.weakness == missed.first()
}

test "a right sentence that another class shares counts for nothing in a recall" {
  var record = Record()
  record.mark_class(money, :c1, 1)
  if each(true, false) { record.leave_drill() }
  before = copy record
  expect record.mark_sentence(
    standard_forms,
    money,
    answers_of("ya", "i", "yi"),
    2,
    is_recall: true,
  ).needs_class()
  expect record == before
}

test "the class that she names after shared forms settles a recall, once, and is no mixup" {
  (named, passed, mistakes) = each((Class.c9, 1, 1), (:c4, 0, 2))
  var record = Record()
  record.mark_class(money, :c1, 1)
  answers = answers_of("ya", "i", "yi")
  shared = record.mark_sentence(standard_forms, money, answers, 2, is_recall: true)
  settled = record.settle(shared, named, 2) else panic("it needed its class")
  expect record.settle(settled, named, 2) is none and record.mixups.is_empty()
  expect record.schedule(membership_of(money)).passed == passed
  expect record.count(membership_of(money)) == mistakes
}

test "an unclear recall passes if she names the noun's class, and is a mixup if not" {
  var knew = with_card_due(), guessed = with_card_due()
  unclear = knew.mark_sentence(standard_forms, card, answers_of("x", "y", "z"), 2, is_recall: true)
  expect knew == guessed
  _ = knew.settle(unclear, :c5, 2)
  expect knew.schedule(membership_of(card)).passed == 1 and knew.mistakes.size == 4
  _ = guessed.settle(unclear, :c7, 2)
  expect guessed.mistakes.values() == [2] and guessed.mixups.size == 2
  expect guessed.schedule(membership_of(card)).next_day(2) == 3
}

// The clock can jump either way between any two of these.
type Act = miss | drill_step | recall | miss_recall
type Jump = Int where -4 <= it <= 8
data Dated { day: Int, topic: Topic, act: Act }

// A slow model, which reads how many recalls have been passed, and whether the next is due on
// `day`, off one topic's whole history.
fn recalls_by(history: [Dated], day: Int) -> (Int, Bool) {
  var passed = 0, due = history[0].day + 1
  for at, event in history {
    was_due = passed < 3 and due <= event.day and history[..at].all(other => other.day != event.day)
    match event.act {
      :miss | :miss_recall => {
        passed = 0
        due = event.day + 1
      }
      :drill_step if was_due => due = event.day + 1
      :recall if was_due => {
        passed += 1
        due = event.day + if passed == 1 { 3 } else { 7 }
      }
      else => {}
    }
  }

  (passed, passed < 3 and due <= day and history.all(event => event.day != day))
}

fn Record.take_part(edit self, event: Dated) {
  Dated { day, topic, act } = event
  noun = if topic is :money_class { money } else { card }
  is_right = act is :drill_step | :recall
  named = if is_right { noun.class } else { Class.c1 }
  answer = Answer { link: :possessive, spelling: if is_right { "la" } else { "wa" } }
  if act is :drill_step { @start_drill(weakness_of(topic)) }
  match (topic, act) {
    (:card_possessive, :miss | :drill_step) => _ = @mark_form(standard_forms, :c5, answer, day)
    (:card_possessive, _) => _ = @mark_form(standard_forms, :c5, answer, day, is_recall: true)
    (_, :miss | :drill_step) => @mark_class(noun, named, day)
    else => @mark_class(noun, named, day, is_recall: true)
  }
}

test "in any history, recalls are passed and due as the slow model says" (
  steps: List<(Jump, Topic, Act?)>,
) {
  var record = Record(), day = 0
  var history = Topic.all.map(topic => Dated { day: 0, topic, act: :miss })
  for event in history { record.take_part(event) }

  // Right recalls are the likeliest, or little would ever be learned.
  for (jump, topic, act) in steps {
    day += jump
    event = Dated { day, topic, act: act else :recall }
    record.take_part(event)
    history.push(event)
    for checked in Topic.all {
      schedule = record.schedule(weakness_of(checked))
      own = history.filter(other => other.topic == checked)
      for ahead in 0..9 {
        expect (schedule.passed, schedule.can_pass_on(day + ahead)) == recalls_by(own, day + ahead)
      }

      expect record.standing(weakness_of(checked))
        == [Standing.open, :mended, :mended, :learned][schedule.passed]
    }
  }
}
