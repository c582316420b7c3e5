import ./standard_forms { standard_forms }
import ./starter_course { starter_course }

const blocked = "[noun] [possessive]kho [subject]vinjiwe, kodwa sizo[object]vula."

test "every dependent word follows the noun's class" {
  pattern = Pattern.parse(blocked)
  expect pattern.links == [:possessive, :subject, :object]
  expect pattern.written_with(standard_forms, "ikhadi", :c5)
    == "Ikhadi lakho livinjiwe, kodwa sizolivula."
  expect pattern.written_with(standard_forms, "ucingo", :c11)
    == "Ucingo lwakho luvinjiwe, kodwa sizoluvula."
}

test "only a hole that begins a sentence gets a capital" {
  pattern = Pattern.parse("Ngi[object]tholile [noun]. [Subject]lapha.")
  expect pattern.written_with(standard_forms, "ikhadi", :c5) == "Ngilitholile ikhadi. Lilapha."
}

test "a pattern that can't be drilled is refused, with the reason" {
  expect Pattern.parse("") fails :not_one_noun
  expect Pattern.parse("[noun] [noun] [subject]a [object]b") fails :not_one_noun
  expect Pattern.parse("[noun] [subject]fikile") fails :too_few_links
  expect Pattern.parse("[noun] [subject]a [subject]b") fails :too_few_links
  expect Pattern.parse("[noun] [verb]fikile") fails :unknown_hole("verb")
  for word in ["[subject", "subject]", "][subject]", "[subject]ya[object]bona"] {
    expect Pattern.parse("[noun] {word}") fails :stray_bracket(_)
  }
}

test "any text is parsed or refused, and never panics" (text: Text) {
  _ = Pattern.from_stand_in("{text} {blocked}")
}

test "a typed form is read despite capitals, hyphens and the rest of its word" {
  word = Pattern.parse(blocked).words[4]
  expect word.read_spelling(standard_forms, each("li", " Li ", "-li-", "sizolivula", "SIZOLIVULA"))
    == "li"
}

test "in every starter frame, each form is read as itself, with or without each end of its word" {
  for frame in starter_course().frames {
    for word in frame.pattern.words {
      link = word.link() else continue
      for class in Class.all {
        for form in standard_forms.row(class).cell(link).split('/') {
          (start, end) = (word.before, word.after.trim_chars(ascii_set(".,;?")))
          for typed in ["{form}", "{start}{form}", "{form}{end}", "{start}{form}{end}"] {
            // "sitholile" may be Si…tholile with no form in it, so she has to type it again.
            is_bare_word = typed.lower_ascii() == "{start}{end}".lower_ascii()
            expect word.read_spelling(standard_forms, typed)
              == if is_bare_word { none } else { form }
          }
        }
      }
    }
  }
}

test "a blank, or anything but letters, isn't an answer" {
  word = Pattern.parse(blocked).words[4]
  expect word.read_spelling(standard_forms, each("", " ", "-", "l i", "li1", "lé")) is none
}

test "a form that ends as its word does isn't mistaken for the whole word" {
  word = Pattern.parse("[noun] [possessive]mi [negative]ka").words[2]
  expect word.read_spelling(standard_forms, "aka") == "aka"
}

test "a wrong form that only begins as its word does is left as she typed it" {
  word = Pattern.parse("Si[object]tholile [noun] [possessive]kho.").words[0]
  expect word.read_spelling(standard_forms, "sisa") == "sisa"
}
