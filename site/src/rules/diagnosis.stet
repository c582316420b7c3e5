// Tells a wrongly chosen class from a wrongly remembered form, by the answers in one sentence.
import ./classes { Class, Concords, Link }

// What the learner wrote for one dependent word.
pub data Answer { link: Link, spelling: Text }

pub type Verdict =
  | right
  // The whole sentence agrees with each of these classes, and not with the noun's own.
  | wrong_class(followed: List<Class>)
  // She has shown that she knows the noun's class, and has misremembered some of its forms.
  | wrong_forms
  // The answers don't show which class she meant, so she has to be asked.
  | unclear

pub fn fits(concords: Concords, class: Class, answer: Answer) -> Bool {
  concords.accepts(class, answer.link, answer.spelling)
}

pub fn fits_all(concords: Concords, class: Class, answers: [Answer]) -> Bool {
  claim result == every answer in answers { concords.accepts(class, answer.link, answer.spelling) }

  answers.all(answer => fits(concords, class, answer))
}

// All the classes that have every one of these forms. They're in order, so that "class 1 or 3" is
// always the same list.
pub fn classes_fitting(concords: Concords, answers: [Answer]) -> List<Class> {
  claim every class: Class { result.has(class) == fits_all(concords, class, answers) }
  claim result.strictly_sorted((one, next) => Int(one) < Int(next))

  Class.all.filter(class => fits_all(concords, class, answers))
}

// Whether she could have meant `other`: either her right answers are all its forms too, or it
// explains more of her answers than the noun's own class does.
fn is_rival(concords: Concords, own: Class, other: Class, answers: [Answer]) -> Bool {
  claim result == (other != own and not is_ruled_out(concords, own, other, answers))

  shares_right_answers =
    answers.all(answer => not fits(concords, own, answer) or fits(concords, other, answer))
  own_score = answers.count(answer => fits(concords, own, answer))
  other_score = answers.count(answer => fits(concords, other, answer))
  other != own and (shares_right_answers or other_score > own_score)
}

// One of her right answers isn't a form of `other`, and `other` explains no more of the sentence
// than the noun's own class does.
spec fn is_ruled_out(concords: Concords, own: Class, other: Class, answers: [Answer]) -> Bool {
  tells_apart = any answer in answers {
    fits(concords, own, answer) and not fits(concords, other, answer)
  }

  tells_apart
    and answers.count(answer => fits(concords, other, answer))
      <= answers.count(answer => fits(concords, own, answer))
}

pub fn diagnose(concords: Concords, own: Class, answers: [Answer]) -> Verdict {
  spec is_right = fits_all(concords, own, answers)
  spec agrees_throughout = any class: Class { fits_all(concords, class, answers) }

  claim (result is :right) == is_right
  claim (result is :wrong_class(_)) == (agrees_throughout and not is_right)

  // If several classes fit, they're all named, and no class that doesn't fit is.
  claim if result is :wrong_class(followed) {
    every class: Class { followed.has(class) == fits_all(concords, class, answers) }
  }

  claim if result is :wrong_class(followed) { followed == classes_fitting(concords, answers) }

  // Her forms are blamed only if her right answers rule out every other class.
  claim if result is :wrong_forms {
    every other: Class {
      other == own or any answer in answers {
        fits(concords, own, answer) and not fits(concords, other, answer)
      }
    }
  }

  // She's asked just when no class fits throughout, and there's another that she could have meant.
  spec is_in_doubt = any other: Class {
    other != own and not is_ruled_out(concords, own, other, answers)
  }

  claim (result is :unclear) == (is_in_doubt and not agrees_throughout)

  if fits_all(concords, own, answers) { return :right }
  followed = classes_fitting(concords, answers)
  if not followed.is_empty() { return :wrong_class(followed) }
  if Class.all.any(other => is_rival(concords, own, other, answers)) { return :unclear }
  prove every other: Class { not is_rival(concords, own, other, answers) }
  :wrong_forms
}

// The harm to avoid is telling her what she was thinking when her answers don't show it. So if
// nothing that she wrote tells two classes apart, no verdict picks out one of them.
pub proof fn never_picks_between_lookalikes(
  concords: Concords,
  own: Class,
  answers: [Answer],
  one: Class,
  other: Class,
) {
  require one != other
  require every answer in answers { fits(concords, one, answer) == fits(concords, other, answer) }
  claim match diagnose(concords, own, answers) {
    :wrong_class(followed) => followed.has(one) == followed.has(other)
    :wrong_forms => own != one and own != other
    else => true
  }
}
