// The exercise that's on the screen, and how far the learner has got with it.
import random
import ../rules/classes { Class }
import ../rules/course { Sentence }
import ../rules/dealer { Exercise }
import ../rules/diagnosis { Answer, Verdict }
import ../rules/pattern { Word }
import ../rules/rounds { Bead, outcome_of }
import ../store { Learner }

pub type Mark = sentence(answers: List<Answer>, verdict: Verdict, was_asked: Bool)

// One box that she types in. `position` is its word's place in the sentence.
pub data Blank { key position: Size, word: Word, typed: Text }

pub var exercise: Exercise? = none
pub var blanks: List<Blank> = []
pub var mark: Mark? = none

// The position of a blank that couldn't be read when she last pressed Check.
pub var unreadable: Size? = none

// This counts the exercises, so that each one's controls start afresh.
pub var turn = 0

var previous: Sentence? = none

task deal_from_the_tables {
  restart on store.course

  deal()
}

pub fn deal() {
  var rng = random.new(Random.below(1 << 48))
  swap = dealer.deal_swap(store.course, store.record, @previous, edit rng)
  show(swap.map(found => Exercise.repair(found)))
}

fn show(next: Exercise?) {
  @exercise = next
  @blanks = []
  @mark = none
  @unreadable = none
  @turn += 1
  if next is some(:repair(swap)) {
    @previous = swap.after
    for position, word in swap.after.frame.pattern.words {
      link = word.link() else continue
      @blanks.push(Blank {
        position,
        word,
        typed: store.concords.form(swap.before.noun.class, link),
      })
    }
  }
}

pub fn type_in(position: Size, typed: Str) {
  for edit blank in @blanks {
    if blank.position == position { blank.typed = typed }
  }

  @unreadable = none
}

// A blank that can't be read is a slip of the fingers, so it's pointed out and nothing is counted.
fn read_answers() -> List<Answer>? {
  var answers = List<Answer>()
  for blank in copy @blanks {
    spelling = blank.word.read_spelling(store.concords, blank.typed) else {
      @unreadable = blank.position
      Window.focus("blank-{blank.position}")
      return none
    }

    answers.push(Answer { link: try blank.word.link(), spelling })
  }

  answers
}

pub fn check() {
  if @mark is not none { return }
  answers = read_answers() else return
  if @exercise is some(:repair(swap)) { check_sentence(swap.after, answers) }
}

fn check_sentence(sentence: Sentence, answers: List<Answer>) {
  concords = copy store.concords
  verdict = store.learner.change(learner => {
    found = learner.record.mark_sentence(concords, sentence.noun, answers)
    add_bead(edit learner, sentence.zulu(concords), sentence.english(), found)
    found
  })

  @mark = :sentence(answers, verdict, was_asked: false)
}

// Answers the question that follows an unclear sentence.
pub fn settle(named: Class) {
  some(:repair(swap)) = copy @exercise else return
  some(:sentence(answers, :unclear, _)) = copy @mark else return
  (sentence, concords) = (swap.after, copy store.concords)
  verdict = store.learner.change(learner => {
    found = learner.record.settle(concords, sentence.noun, answers, named)
    add_bead(edit learner, sentence.zulu(concords), sentence.english(), found)
    found
  })

  @mark = :sentence(answers, verdict, was_asked: true)
}

fn add_bead(edit learner: Learner, zulu: Str, english: Str, verdict: Verdict) {
  outcome = outcome_of(verdict) else return
  learner.rounds.add(Bead { zulu, english, outcome })
}
