// Most of Zulu's linking forms follow from a class's subject form, so a slip in one cell shows
// here. This is no substitute for a fluent speaker.

// The subject form with a vowel after it, as in li + a = la, and lu + a = lwa.
table before_a(subject: Str) -> Text {
  "a"          => "a"
  "i"          => "ya"
  "u"          => "wa"
  "lu" or "ku" => "{subject[..1]}wa"
  else         => "{subject[..1]}a"
}

// A form that's only a vowel takes a glide inside a word.
table inside_word(subject: Str) -> Text {
  "i"        => "yi"
  "a" or "u" => "w{subject}"
  else       => subject
}

// An a before the subject form comes to match its vowel, and swallows one that's only a vowel.
fn after_a(subject: Str) -> Text {
  vowel = if subject.ends_with("i") { "e" } else if subject.ends_with("u") { "o" } else { "a" }
  if subject.size == 1 { vowel } else { vowel + subject }
}

test "the subject forms are the usual ones" {
  expect Class.all.map(class => standard_forms.form(class, :subject)).join(" ")
    == "u ba u i li a si zi i zi lu bu ku"
}

test "every other form follows from the subject form, but for the known exceptions" {
  row = standard_forms.row(each(Class.all))
  relative = after_a(row.subject)
  expect row.relative == relative and row.possessive == before_a(row.subject)
  expect row.object == if row.class is :c1 { "m/mu" } else { inside_word(row.subject) }
  expect row.negative == if row.class is :c1 { "aka" } else { "a{inside_word(row.subject)}" }
  expect row.demonstrative == match row.class {
    :c1 | :c3 | :c4 | :c9 => "l{relative}/l{relative}na"
    :c6 => "la/lawa"
    :c15 => "lokhu"
    else => "l{relative}"
  }
}
