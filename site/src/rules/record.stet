// What the learner has got wrong, what she's being drilled on, and when she's to recall it.
import json { Json }
import ./classes { Class, Concords, Link }
import ./course { Noun }
import ./diagnosis { Answer, Verdict, classes_fitting, diagnose, fits, fits_all }
import ./marked { MarkedSentence }
import ./schedule { Day, Schedule }

part record/marking, record/specs

// The two kinds of thing that can be misremembered. A noun is named with its class, so that if a
// teacher corrects the class, the mistakes that were counted against the old one no longer apply.
pub type Weakness = noun(word: Text, class: Class) | form(class: Class, link: Link)

pub fn membership_of(noun: Noun) -> Weakness { :noun(noun.word, noun.class) }

// A drill ends after this many right answers in a row.
pub const drill_steps = 3

pub data Drill { weakness: Weakness, steps_done: Int } where 0 <= steps_done < drill_steps

// A noun that was given another class's forms. `followed` has every class that they could be from.
pub data Mixup { word: Text, class: Class, followed: List<Class> }

pub table Standing | title: Str {
  open             | "Open"
  mended           | "Mended"
  learned          | "Learned"
}

pub type Record {
  pub readonly mistakes: Map<Weakness, Int> = Map(),
  pub readonly mixups: Map<Mixup, Int> = Map(),
  // The weaknesses whose drill has been finished, or a recall passed, since their last mistake.
  pub readonly mended: Set<Weakness> = Set(),
  pub readonly drill: Drill? = none,
  schedules: Map<Weakness, Schedule> = Map(),
}
  // Only a whole sentence shows which class she reaches for.
  claim every method except [mark_sentence, settle, blame_noun] { identical(@mixups, old @mixups) }
  // Only an answer adds to a run or mends anything, and each way of marking one claims when it
  // does.
  claim every method except [
    mark_sentence,
    settle,
    mark_class,
    mark_form,
    mark_question,
    credit,
    advance,
  ] { gains_nothing(old self, self) }
  // A mistake always undoes the mending and the run, and is never forgotten.
  claim every method except [add_mistake] { heeds_mistakes(old self, self) }
  // Recalls are passed one at a time, each on a day when it's due, and a mistake undoes them all.
  claim every method { earns_recalls(old self, self) }
  // Nothing but a recall passes one. Each of these exceptions claims the same, unless it's marking
  // a recall, so neither a drill nor a round does.
  claim every method except [mark_sentence, settle, mark_class, mark_form, mark_question, credit] {
    passes_nothing(old self, self)
  }

pub Record is Json

pub fn Record.new() -> Record { Record {} }

pub fn Record.count(self, weakness: Weakness) -> Int { @mistakes.get(weakness) else 0 }

pub fn Record.schedule(self, weakness: Weakness) -> Schedule {
  @schedules.get(weakness) else Schedule()
}

// How far she has got with something that she has missed.
pub fn Record.standing(self, weakness: Weakness) -> Standing {
  claim (result is :learned) == (@schedule(weakness).passed == 3)
  claim if result is not :learned { (result is :mended) == @mended.has(weakness) }

  if @schedule(weakness).is_learned() { return :learned }
  if @mended.has(weakness) { :mended } else { :open }
}

// Whether she has missed it, and hasn't mended it since.
pub fn Record.is_open(self, weakness: Weakness) -> Bool {
  claim result
    == (@count(weakness) > 0 and not @mended.has(weakness) and @schedule(weakness).passed < 3)

  @count(weakness) > 0 and @standing(weakness) is :open
}

// Whether its recall is due, which it never is for something that she hasn't missed.
pub fn Record.is_due(self, weakness: Weakness, today: Day) -> Bool {
  @mistakes.has(weakness) and @schedule(weakness).can_pass_on(today)
}

pub fn Record.is_drilling(self, weakness: Weakness) -> Bool { @drill?.weakness == weakness }

pub fn Record.start_drill(edit self, weakness: Weakness) {
  claim identical(self, Record { ..old self, drill: Drill { weakness, steps_done: 0 } })

  @drill = Drill { weakness, steps_done: 0 }
}

pub fn Record.leave_drill(edit self) {
  claim identical(self, Record { ..old self, drill: none })

  @drill = none
}
