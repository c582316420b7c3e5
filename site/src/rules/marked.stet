// A sentence that she has repaired, and the question about its noun's class that may follow.
import ./classes { Class, Concords }
import ./course { Noun }
import ./diagnosis { Answer, Verdict, classes_fitting, diagnose, fits_all }

// Only this file can make one, so a class can't be named for answers that never led to the
// question.
pub type MarkedSentence {
  pub readonly concords: Concords,
  pub readonly noun: Noun,
  pub readonly answers: List<Answer>,
  pub readonly is_recall: Bool,
  pub readonly verdict: Verdict,
  // The class that she named, if she was asked.
  pub readonly named: Class? = none,
}
  // Naming a class changes only a verdict that was unclear.
  claim if @named is not none and diagnose(@concords, @noun.class, @answers) is :unclear {
    @verdict is not :unclear
  } else {
    @verdict == diagnose(@concords, @noun.class, @answers)
  }
  // Otherwise she's asked only after a recall's right sentence.
  claim if @named is not none and diagnose(@concords, @noun.class, @answers) is not :unclear {
    @is_recall and @verdict is :right
  }

internal fn MarkedSentence.new(
  concords: Concords,
  noun: Noun,
  answers: [Answer],
  is_recall: Bool,
) -> MarkedSentence {
  MarkedSentence {
    concords,
    noun,
    answers,
    is_recall,
    verdict: diagnose(concords, noun.class, answers),
  }
}

// Whether she has yet to name the noun's class, because her forms don't show that she knows it.
// Until she does, nothing is counted, and nothing may be shown that would give it away.
pub fn MarkedSentence.needs_class(self) -> Bool {
  // A recall also asks after a right sentence that would be just as right for another class.
  spec is_shared = @verdict is :right and any other: Class {
    other != @noun.class and fits_all(@concords, other, @answers)
  }

  claim result == (@named is none and (@verdict is :unclear or (@is_recall and is_shared)))

  match @verdict {
    :unclear => true
    :right if @is_recall and @named is none =>
      classes_fitting(@concords, @answers).any(class => class != @noun.class)
    else => false
  }
}

// The sentence once she has named a class, if it needed one. A right sentence stays right,
// whichever class she names.
internal fn MarkedSentence.with_class(self, named: Class) -> MarkedSentence? {
  if not @needs_class() { return none }
  if @verdict is :right { return MarkedSentence { ..self, named } }
  verdict = if named == @noun.class { Verdict.wrong_forms } else { :wrong_class([named]) }
  MarkedSentence { ..self, verdict, named }
}
