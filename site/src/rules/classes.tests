import json
import ./standard_forms { standard_forms }

test "a cell shows its first spelling, and accepts each whole one" {
  expect standard_forms.form(:c6, :demonstrative) == "la"
  expect standard_forms.accepts(:c6, :demonstrative, "la")
  expect standard_forms.accepts(:c6, :demonstrative, "lawa")
  for wrong in ["", "l", "wa", "la/lawa"] {
    expect not standard_forms.accepts(:c6, :demonstrative, wrong)
  }
}

test "each link reads its own column" {
  expect Link.all.map(link => standard_forms.form(:c3, link)) == ["u", "awu", "wu", "wa", "lo", "o"]
}

test "only classes 4 and 9, and 8 and 10, have all the same forms" {
  twins = Class.all.filter(one => Class.all.any(other => {
    one != other
      and Link.all.all(link => standard_forms.accepts(other, link, standard_forms.form(one, link)))
  }))

  expect twins == [:c4, :c8, :c9, :c10]
}

test "a cell can't be blank, or hold anything but spellings" {
  expect Form.of(each("", "la/", "/", "La", "la-", "l a")) is none
}

test "replacing a row leaves the others alone" {
  changed = standard_forms.with_row(Row { ..standard_forms.row(:c14), object: "wu" })
  expect Class.all.filter(class => changed.row(class) != standard_forms.row(class)) == [:c14]
  expect changed.form(:c14, :object) == "wu"
}

test "a table whose rows are missing or mixed up isn't read" {
  text = json.encode(standard_forms)
  expect json.try_decode<Concords>(text) == standard_forms
  expect json.try_decode<Concords>(text.replace(`"c2"`, `"c3"`)) is none
  expect json.try_decode<Concords>(`{"rows":[]}`) is none
}
