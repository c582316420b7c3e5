// Practice goes in rounds, and each sentence adds a bead to the round's string.
import json { Json }
import ./course { Course }
import ./marked { MarkedSentence }
import ./pattern { capitalized }
import ./schedule { Day }

pub const round_size = 10

pub table Outcome | label: Str {
  right           | "Right"
  wrong_class     | "Wrong class"
  wrong_form      | "Wrong form"
}

// The sentence is kept as it should have been written.
pub data Bead { zulu: Text, english: Text, outcome: Outcome }

// Whether the tables still make this sentence, word for word.
pub fn Bead.is_in(self, course: Course) -> Bool {
  // Large tables make too many sentences to write them all out.
  mentioned =
    course.nouns.filter(noun => @zulu.contains(noun.word) or @zulu.contains(capitalized(noun.word)))
  mentioned.any(
    noun => course.sentences_with(noun)
      .any(sentence => sentence.english() == @english and sentence.zulu(course.concords) == @zulu)
  )
}

pub type Rounds {
  pub readonly beads: List<Bead> = [],
  // How many sentences have had each outcome, in all the rounds so far.
  totals: Map<Outcome, Int> = Map(),
  // The day on which she put off her recalls, if she has in this round.
  put_off_on: Day? = none,
} where beads.size <= round_size

pub Rounds is Json

pub fn Rounds.new() -> Rounds { Rounds {} }

pub fn Rounds.is_full(self) -> Bool { @beads.size == round_size }

pub fn Rounds.total(self, outcome: Outcome) -> Int { @totals.get(outcome) else 0 }

pub fn Rounds.put_off_recalls(edit self, today: Day) { @put_off_on = today }

pub fn Rounds.are_recalls_put_off(self, today: Day) -> Bool {
  @put_off_on is some(day) and today <= day
}

pub fn Rounds.start_next(edit self) {
  if not @is_full() { return }
  @beads.clear()
  @put_off_on = none
}

pub fn Rounds.add(edit self, bead: Bead) {
  claim @beads == if (old @beads).size == 10 { [bead] } else { old @beads + [bead] }
  claim every outcome: Outcome {
    @total(outcome) == (old self).total(outcome) + if outcome == bead.outcome { 1 } else { 0 }
  }

  @start_next()
  @beads.push(bead)
  @totals.get_or_insert(bead.outcome, 0) += 1
}

// This is none while the sentence needs its class. Naming another class is a wrong class, even
// after a right sentence.
pub fn outcome_of(marked: MarkedSentence) -> Outcome? {
  if marked.needs_class() { return none }
  if marked.named is some(class) and class != marked.noun.class { return :wrong_class }
  match marked.verdict {
    :right => :right
    :wrong_class(_) => :wrong_class
    :wrong_forms => :wrong_form
    :unclear => none
  }
}

test "a full round is cleared for the next, and the totals go on" {
  var rounds = Rounds()
  for _ in 0..9 { rounds.add(Bead { zulu: "", english: "", outcome: :right }) }
  rounds.start_next()
  rounds.add(Bead { zulu: "", english: "", outcome: :wrong_form })
  expect rounds.is_full()
  rounds.add(Bead { zulu: "", english: "", outcome: :right })
  expect rounds.beads.size == 1
  expect Outcome.all.map(outcome => rounds.total(outcome)) == [10, 0, 1]
}
