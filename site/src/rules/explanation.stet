// Puts a verdict into words.
import ./classes { Class, Concords, Link }
import ./course { Noun }
import ./diagnosis { Answer, classes_fitting, fits }
import ./marked { MarkedSentence }
import ./pattern { capitalized }
import ./record { Weakness }

pub data Explanation { headline: Text, detail: Text }

// As in "class 1 or 3". A shared form is always put down to all of its classes.
pub fn either_class(classes: [Class]) -> Text {
  numbers = classes.map(class => "{class.number}")
  last = numbers.last() else return "no class"
  if numbers.size == 1 { return "class {last}" }
  "class {numbers[..numbers.size - 1].join(", ")} or {last}"
}

fn described(concords: Concords, class: Class) -> Text {
  holds = concords.row(class).holds
  if holds.is_blank() { "class {class.number}" } else { "class {class.number} ({holds})" }
}

fn class_of(noun: Noun) -> Text { "{capitalized(noun.word)} is in class {noun.class.number}." }

fn correction(concords: Concords, class: Class, link: Link, spellings: [Text]) -> Text {
  quoted = spellings.map(spelling => "“{spelling}”").join(" or ")
  "The class {class.number} {link.name} form is “{concords.form(class, link)}”, not {quoted}."
}

pub fn explain_sentence(marked: MarkedSentence) -> Explanation {
  MarkedSentence { concords, noun, answers, is_recall: _, verdict, named } = marked
  was_asked = named is not none
  match verdict {
    // Until she has named the class, even saying that it's right would narrow her choice.
    :right if marked.needs_class() => explain_question("One more question")
    :right if named is some(class) => explain_class(concords, noun, class, none)
    :right => explain_right(noun, classes_fitting(concords, answers))
    :wrong_class(followed) => Explanation {
      headline: "One mistake, about the noun",
      detail: "{what_she_followed(concords, followed, was_asked)} {class_of(noun)}",
    }
    :wrong_forms => explain_wrong_forms(concords, noun, answers, was_asked)
    :unclear => explain_question("Something doesn’t agree")
  }
}

fn explain_question(headline: Str) -> Explanation {
  Explanation {
    headline,
    detail: "Your words don’t show which class you had in mind, so nothing is counted yet.",
  }
}

fn explain_right(noun: Noun, fitting: [Class]) -> Explanation {
  others = fitting.filter(class => class != noun.class)
  caveat = if others.is_empty() {
    ""
  } else {
    " These forms would also fit {either_class(others)}."
  }

  Explanation { headline: "Every word agrees", detail: "{class_of(noun)}{caveat}" }
}

fn what_she_followed(concords: Concords, followed: [Class], was_asked: Bool) -> Text {
  [class] = followed
    else return "Your words all follow {either_class(followed)}, which share these forms, so there’s no telling which you meant."

  if was_asked { return "You took it for {described(concords, class)}." }
  "Your words all follow {described(concords, class)}."
}

fn explain_wrong_forms(
  concords: Concords,
  noun: Noun,
  answers: [Answer],
  was_asked: Bool,
) -> Explanation {
  // A link that comes in several words is still one form.
  var wrong = Map<Link, List<Text>>()
  for answer in answers {
    if fits(concords, noun.class, answer) { continue }
    edit spellings = wrong.get_or_insert(answer.link, [])
    if not spellings.has(answer.spelling) { spellings.push(answer.spelling) }
  }

  corrections =
    wrong.map((link, spellings) => correction(concords, noun.class, link, spellings)).join(" ")
  reason = if was_asked { "You named" } else { "What you got right fits only" }
  Explanation {
    headline: if wrong.size == 1 {
      "Right class, one wrong form"
    } else {
      "Right class, wrong forms"
    },
    detail: "{reason} class {noun.class.number}, so you know the noun. {corrections}",
  }
}

pub fn explain_form(concords: Concords, class: Class, answer: Answer) -> Explanation {
  if not fits(concords, class, answer) {
    detail = correction(concords, class, answer.link, [answer.spelling])
    return Explanation { headline: "Not that form", detail }
  }

  Explanation {
    headline: "That’s the form",
    detail: "The class {class.number} {answer.link.name} form is “{answer.spelling}”.",
  }
}

// `chosen` is the noun by which she named a class, if she picked one.
pub fn explain_class(concords: Concords, noun: Noun, named: Class, chosen: Noun?) -> Explanation {
  if named == noun.class {
    also = if chosen is some(other) { " So is {other.word}." } else { "" }
    return Explanation { headline: "That’s its class", detail: "{class_of(noun)}{also}" }
  }

  choice = chosen.map(other => class_of(other)) else "You chose {described(concords, named)}."
  Explanation { headline: "Not that class", detail: "{choice} {class_of(noun)}" }
}

// It leaves out a noun's class, which is what that noun's drill asks for.
pub fn name_of(weakness: Weakness) -> Text {
  match weakness {
    :noun(word, _) => "the class of {word}"
    :form(class, link) => "the class {class.number} {link.name} form"
  }
}

test "classes are listed as alternatives" {
  expect either_class([:c14]) == "class 14"
  expect either_class([:c1, :c3]) == "class 1 or 3"
  expect either_class([:c1, :c3, :c11]) == "class 1, 3 or 11"
}
