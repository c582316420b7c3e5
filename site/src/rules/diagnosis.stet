// Tells a wrongly chosen class from a wrongly remembered form, by the answers in one sentence.
import ./classes { Class, Concords, Link }

// What the learner wrote for one dependent word.
pub data Answer { link: Link, spelling: Text }

pub type Verdict =
  | right
  // The whole sentence agrees with each of these classes, and not with the noun's own.
  | wrong_class(followed: List<Class>)
  // She has shown that she knows the noun's class, and has misremembered some of its forms.
  | wrong_forms
  // The answers don't show which class she meant, so she has to be asked.
  | unclear

pub fn fits(concords: Concords, class: Class, answer: Answer) -> Bool {
  concords.accepts(class, answer.link, answer.spelling)
}

pub fn fits_all(concords: Concords, class: Class, answers: [Answer]) -> Bool {
  claim result == every answer in answers { concords.accepts(class, answer.link, answer.spelling) }

  answers.all(answer => fits(concords, class, answer))
}

// All the classes that have every one of these forms.
pub fn classes_fitting(concords: Concords, answers: [Answer]) -> List<Class> {
  claim every class: Class { result.has(class) == fits_all(concords, class, answers) }

  Class.all.filter(class => fits_all(concords, class, answers))
}

// Whether she could have meant `other`: either her right answers are all its forms too, or it
// explains more of her answers than the noun's own class does.
fn is_rival(concords: Concords, own: Class, other: Class, answers: [Answer]) -> Bool {
  shares_right_answers =
    answers.all(answer => not fits(concords, own, answer) or fits(concords, other, answer))
  own_score = answers.count(answer => fits(concords, own, answer))
  other_score = answers.count(answer => fits(concords, other, answer))
  other != own and (shares_right_answers or other_score > own_score)
}

pub fn diagnose(concords: Concords, own: Class, answers: [Answer]) -> Verdict {
  spec is_right = fits_all(concords, own, answers)
  spec agrees_throughout = any class: Class { fits_all(concords, class, answers) }

  claim (result is :right) == is_right
  claim (result is :wrong_class(_)) == (agrees_throughout and not is_right)

  // If several classes fit, they're all named, and no class that doesn't fit is.
  claim if result is :wrong_class(followed) {
    every class: Class { followed.has(class) == fits_all(concords, class, answers) }
  }

  // Her forms are blamed only if her right answers rule out every other class.
  claim if result is :wrong_forms {
    every other: Class {
      other == own or any answer in answers {
        fits(concords, own, answer) and not fits(concords, other, answer)
      }
    }
  }

  // She's asked only if there's another class that she could have meant.
  claim if result is :unclear {
    any other: Class { is_rival(concords, own, other, answers) }
  }

  if fits_all(concords, own, answers) { return :right }
  followed = classes_fitting(concords, answers)
  if not followed.is_empty() { return :wrong_class(followed) }
  if Class.all.any(other => is_rival(concords, own, other, answers)) { return :unclear }
  :wrong_forms
}

// The harm to avoid is telling her what she was thinking when her answers don't show it. So if
// nothing that she wrote tells two classes apart, no verdict picks out one of them.
pub proof fn never_picks_between_lookalikes(
  concords: Concords,
  own: Class,
  answers: [Answer],
  one: Class,
  other: Class,
) {
  require one != other
  require every answer in answers { fits(concords, one, answer) == fits(concords, other, answer) }
  claim match diagnose(concords, own, answers) {
    :wrong_class(followed) => followed.has(one) == followed.has(other)
    :wrong_forms => own != one and own != other
    else => true
  }
}
