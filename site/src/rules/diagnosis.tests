import ./standard_forms { standard_forms }

fn verdict_on(own: Class, possessive: Str, subject: Str, object: Str) -> Verdict {
  diagnose(standard_forms, own, [
    Answer { link: :possessive, spelling: possessive },
    Answer { link: :subject, spelling: subject },
    Answer { link: :object, spelling: object },
  ])
}

test "the noun's own forms are right, in any of their spellings" {
  expect verdict_on(:c5, "la", "li", "li") == :right
  expect verdict_on(:c1, "wa", "u", "m") == :right
  expect verdict_on(:c1, "wa", "u", "mu") == :right
}

test "a sentence that follows the class for people is about the noun" {
  expect verdict_on(:c5, "wa", "u", "m") == :wrong_class([:c1])
}

test "one wrong word is about the noun too, if the sentence then agrees throughout" {
  expect verdict_on(:c3, "wa", "u", "m") == :wrong_class([:c1])
}

test "shared forms name every class that has them" {
  expect verdict_on(:c5, "ya", "i", "yi") == :wrong_class([:c4, :c9])
  answers = [Answer { link: :possessive, spelling: "wa" }, Answer { link: :subject, spelling: "u" }]
  expect diagnose(standard_forms, :c5, answers) == :wrong_class([:c1, :c3])
}

test "a slip beside a form that only the noun's class has is about the form" {
  expect verdict_on(:c5, "li", "li", "li") == :wrong_forms
  expect verdict_on(:c11, "la", "lu", "lu") == :wrong_forms
  expect verdict_on(:c7, "xx", "si", "yy") == :wrong_forms
}

test "right answers that another class shares don't show that she knows the noun" {
  expect verdict_on(:c3, "wa", "u", "li") == :unclear
  expect verdict_on(:c9, "ya", "i", "i") == :unclear
}

test "she's asked if most of the sentence follows another class, or none of it is right" {
  expect verdict_on(:c5, "wa", "u", "li") == :unclear
  expect verdict_on(:c5, "wa", "si", "zi") == :unclear
  expect verdict_on(:c5, "x", "y", "z") == :unclear
}

test "a tie with another class goes to the class that a right answer shows" {
  answers = [
    Answer { link: :possessive, spelling: "wa" },
    Answer { link: :subject, spelling: "li" },
  ]
  expect diagnose(standard_forms, :c5, answers) == :wrong_forms
}

test "a link that comes twice is two answers, and can be right in one word and wrong in the other" {
  twice = ["li", "u"].map(spelling => Answer { link: :subject, spelling })
  expect diagnose(standard_forms, :c5, twice) == :wrong_forms
  expect diagnose(standard_forms, :c1, twice) == :unclear
}
