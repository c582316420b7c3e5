import ./classes { Row }
import ./record { Record }
import ./standard_forms { standard_forms }

const today = 1

// Tables in which the given classes share the subject "a" and the object "b". They don't say what a
// class holds, so each number in an explanation names a class.
fn concords_of(with_a: [Class], with_b: [Class]) -> Concords {
  Concords {
    rows: standard_forms.rows.map(row => Row {
      ..row,
      holds: "",
      subject: if with_a.has(row.class) { "a" } else { "c" },
      object: if with_b.has(row.class) { "c/b" } else { "c" },
    }),
  }
}

fn numbers_in(text: Str) -> List<Int> {
  text.replace(",", " ").replace(".", " ").words().list().filter_map(word => word.to_int())
}

fn explained(concords: Concords, class: Class, answers: [Answer]) -> Explanation {
  var record = Record()
  noun = Noun { word: "into", meaning: "thing", is_plural: false, class, is_approved: true }
  explain_sentence(record.mark_sentence(concords, noun, answers, today))
}

test "every set of classes is listed in full" {
  for bits in 0..(1 << Class.all.size) {
    classes = Class.all.filter(class => ((bits >> Int(class)) & 1) == 1)
    expect numbers_in(either_class(classes)) == classes.map(class => class.number)
  }
}

test "in any tables, the words name all the classes that fit, and otherwise none but the noun's" (
  with_a: List<Class>,
  with_b: List<Class>,
  own: Class,
) {
  answers = [Answer { link: :subject, spelling: "a" }, Answer { link: :object, spelling: "b" }]
  explanation = explained(concords_of(with_a, with_b), own, answers)
  named = numbers_in(explanation.detail)
  fitting = Class.all.filter(class => with_a.has(class) and with_b.has(class))
  others = fitting.filter(class => class != own).map(class => class.number)
  if fitting.has(own) {
    expect named == [own.number] + others
  } else if not fitting.is_empty() {
    expect named == others + [own.number]
    expect explanation.detail.contains("no telling which") == (others.size > 1)
  } else if explanation.headline == "Something doesn’t agree" {
    expect named.is_empty()
  } else {
    expect named == [own.number, own.number]
  }
}

test "a right sentence that two other classes fit names both" {
  concords =
    standard_forms.with_row(Row { ..standard_forms.row(:c11), subject: "u", possessive: "wa" })
  answers = [Answer { link: :possessive, spelling: "wa" }, Answer { link: :subject, spelling: "u" }]
  expect explained(concords, :c3, answers).detail
    == "Into is in class 3. These forms would also fit class 1 or 11."
}

test "each wrong form is corrected, and no right one" {
  expect explained(standard_forms, :c7, [
    Answer { link: :possessive, spelling: "xx" },
    Answer { link: :subject, spelling: "si" },
    Answer { link: :object, spelling: "yy" },
  ])
    == Explanation {
      headline: "Right class, wrong forms",
      detail: "What you got right fits only class 7, so you know the noun. The class 7 possessive form is “sa”, not “xx”. The class 7 object form is “si”, not “yy”.",
    }
}
