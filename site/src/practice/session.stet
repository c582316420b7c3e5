// The exercise that's on the screen, and how far the learner has got with it.
import tab
import ../calendar
import ../rules/classes { Class, Concords }
import ../rules/course { Noun, Sentence }
import ../rules/dealer { Dealer }
import ../rules/diagnosis { Answer }
import ../rules/exercises { Exercise }
import ../rules/marked { MarkedSentence }
import ../rules/pattern { Word }
import ../rules/recalls
import ../rules/record { Weakness }
import ../rules/rounds { Bead, outcome_of }
import ../store

pub type Mark =
  | sentence(MarkedSentence)
  | form(answer: Answer, is_right: Bool)
  | class(named: Class, chosen: Noun?)

// Why an exercise was dealt. `number` says which of the weakness's three recalls it is.
pub type Purpose = round | drill(Weakness) | recall(weakness: Weakness, number: Int)

// One box that she types in. `position` is its word's place in the sentence.
pub data Blank { key position: Size, word: Word, typed: Text }

// This is none at the end of a round, and if the tables allow no swap or can't be read.
pub var exercise: Exercise? = none
pub var purpose = Purpose.round
pub var blanks: List<Blank> = []
pub var mark: Mark? = none

pub live due_recalls: List<Weakness> = match store.course {
  some(course) => recalls.due_recalls(store.record, course, calendar.today)
  none => []
}

// Recalls that she has put off are still due, but none of them is next.
pub live next_recall: Weakness? = if store.rounds.are_recalls_put_off(calendar.today) {
  none
} else {
  @due_recalls.first()
}

// She hasn't finished answering while she's being asked for the noun's class.
pub live is_answered = match @mark {
  none => false
  some(:sentence(marked)) => not marked.needs_class()
  else => true
}

// Nothing may help her with a recall until she has answered it.
pub live is_recall_unanswered = is_recalling() and not @is_answered

// The position of a blank that couldn't be read when she last pressed Check.
pub var unreadable: Size? = none

// This counts the exercises, so that each one's controls start afresh.
pub var turn = 0

var previous: Sentence? = none

// Any change to the tables, in this tab or another, may have withdrawn the sentence that's showing.
task deal_from_the_tables {
  restart on store.course

  deal()
}

// With nothing to practice, there's no next exercise to bring a recall that has fallen due.
task deal_on_a_new_day {
  restart on calendar.today

  if @exercise is none and not store.rounds.is_full() { deal() }
}

task catch_up_when_shown {
  run while tab.visible

  _ = catch_up()
}

// A tab that was frozen may have missed what others saved. This reads it, and returns true if there
// was any, since the exercise is then replaced. Marking has to ask first, or its own save would
// replace the exercise, and leave the mark on the new one.
fn catch_up() -> Bool {
  (old_course, old_turn) = (copy store.course, copy @turn)
  store.catch_up(:tables)
  store.catch_up(:learner)
  store.course != old_course or @turn != old_turn
}

// A drill that's under way comes first, then the recalls that are due, and then the round. They
// come before its summary too, whose sentences could give them away.
pub fn deal() {
  _ = catch_up()
  today = calendar.read_clock()
  course = store.course else return show(none)
  var dealer = Dealer(course, store.record, today, Random.below(1 << 48), previous: @previous)
  if store.record.drill is some(drill) and dealer.deal_drill() is some(step) {
    return show(step, purpose: :drill(drill.weakness))
  }

  if @next_recall is some(weakness) {
    number = store.record.schedule(weakness).passed + 1
    return show(dealer.deal_recall(weakness), purpose: :recall(weakness, number))
  }

  if store.rounds.is_full() { return show(none) }
  swap = dealer.deal_swap()
  show(swap.map(found => Exercise.repair(found)))
}

pub fn start_next_round() {
  store.change_learner(learner => learner.rounds.start_next())
  deal()
}

pub fn start_drill(weakness: Weakness) {
  store.change_learner(learner => learner.record.start_drill(weakness))
  deal()
}

pub fn leave_drill() {
  store.change_learner(learner => learner.record.leave_drill())
  deal()
}

pub fn put_off_recalls() {
  today = calendar.read_clock()
  store.change_learner(learner => learner.rounds.put_off_recalls(today))
  deal()
}

fn show(next: Exercise?, purpose: Purpose = :round) {
  @exercise = next
  @purpose = purpose
  @blanks = []
  @mark = none
  @unreadable = none
  @turn += 1
  match next {
    some(:repair(swap)) => {
      @previous = swap.after
      @blanks = blanks_holding(swap.before)
    }
    some(:fill_in(sentence, link)) => {
      @previous = sentence
      asked = blanks_holding(sentence).filter(blank => blank.word.link() == link)
      @blanks = [Blank { ..asked[0], typed: "" }]
    }
    else => {}
  }
}

fn is_recalling() -> Bool { @purpose is :recall(_, _) }

fn concords_in_use() -> Concords {
  store.concords else panic("there's no exercise while the tables can't be read")
}

// A blank for each dependent word, which starts with that word's form in `sentence`.
fn blanks_holding(sentence: Sentence) -> List<Blank> {
  var found = List<Blank>()
  for position, word in sentence.frame.pattern.words {
    link = word.link() else continue
    found.push(Blank { position, word, typed: concords_in_use().form(sentence.noun.class, link) })
  }

  found
}

pub fn type_in(position: Size, typed: Str) {
  for edit blank in @blanks {
    if blank.position == position { blank.typed = typed }
  }

  @unreadable = none
}

// A blank that can't be read is a slip of the fingers, so it's pointed out and nothing is counted.
fn read_answers() -> List<Answer>? {
  var answers = List<Answer>()
  for blank in copy @blanks {
    spelling = blank.word.read_spelling(concords_in_use(), blank.typed) else {
      @unreadable = blank.position
      Window.focus("blank-{blank.position}")
      return none
    }

    answers.push(Answer { link: try blank.word.link(), spelling })
  }

  answers
}

pub fn check() {
  if catch_up() or @mark is not none { return }
  answers = read_answers() else return
  match copy @exercise {
    some(:repair(swap)) => check_sentence(swap.after, answers)
    some(:fill_in(sentence, _)) => check_form(sentence.noun.class, answers[0])
    else => {}
  }
}

fn check_form(class: Class, answer: Answer) {
  (concords, today, is_recall) = (concords_in_use(), calendar.read_clock(), is_recalling())
  is_right = store.change_learner(
    learner => learner.record.mark_form(concords, class, answer, today, is_recall: is_recall)
  ) else return

  @mark = :form(answer, is_right)
}

// Answers a question about a noun's class. `chosen` is the noun that she picked, if there was one.
pub fn check_class(noun: Noun, named: Class, chosen: Noun? = none) {
  if catch_up() or @mark is not none { return }
  (today, is_recall) = (calendar.read_clock(), is_recalling())
  store.change_learner(
    learner => learner.record.mark_class(noun, named, today, is_recall: is_recall)
  )
  @mark = :class(named, chosen)
}

fn check_sentence(sentence: Sentence, answers: List<Answer>) {
  (concords, today, is_recall) = (concords_in_use(), calendar.read_clock(), is_recalling())
  marked = store.change_learner(
    learner => learner.record.mark_sentence(
      concords,
      sentence.noun,
      answers,
      today,
      is_recall: is_recall,
    )
  ) else return

  add_bead(sentence, marked)
  @mark = :sentence(marked)
}

// Answers the question that follows a sentence which needs its class.
pub fn settle(named: Class) {
  if catch_up() { return }
  some(:repair(swap)) = copy @exercise else return
  some(:sentence(marked)) = copy @mark else return
  today = calendar.read_clock()
  some(some(settled)) =
    store.change_learner(learner => learner.record.settle(marked, named, today)) else return

  add_bead(swap.after, settled)
  @mark = :sentence(settled)
}

// A drill's sentences aren't part of the round, and nor are recalls.
fn add_bead(sentence: Sentence, marked: MarkedSentence) {
  if @purpose is not :round { return }
  outcome = outcome_of(marked) else return
  bead = Bead { zulu: sentence.zulu(concords_in_use()), english: sentence.english(), outcome }
  store.change_learner(learner => learner.rounds.add(bead))
}
