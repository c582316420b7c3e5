// The linking forms of standard Zulu, as they are before a consonant.
import ./classes { Class, Concords, Form, Row }

table forms_of(class: Class) -> [Form; 6] {
  // Subject, negative, object, possessive, demonstrative and relative.
  :c1  => ["u", "aka", "m/mu", "wa", "lo/lona", "o"]
  :c2  => ["ba", "aba", "ba", "ba", "laba", "aba"]
  :c3  => ["u", "awu", "wu", "wa", "lo/lona", "o"]
  :c4  => ["i", "ayi", "yi", "ya", "le/lena", "e"]
  :c5  => ["li", "ali", "li", "la", "leli", "eli"]
  :c6  => ["a", "awa", "wa", "a", "la/lawa", "a"]
  :c7  => ["si", "asi", "si", "sa", "lesi", "esi"]
  :c8  => ["zi", "azi", "zi", "za", "lezi", "ezi"]
  :c9  => ["i", "ayi", "yi", "ya", "le/lena", "e"]
  :c10 => ["zi", "azi", "zi", "za", "lezi", "ezi"]
  :c11 => ["lu", "alu", "lu", "lwa", "lolu", "olu"]
  :c14 => ["bu", "abu", "bu", "ba", "lobu", "obu"]
  :c15 => ["ku", "aku", "ku", "kwa", "lokhu", "oku"]
}

// How a class's nouns begin, and what they tend to be.
table nouns_of(class: Class) -> (Str, Str) {
  :c1  => ("um-, u-", "a person")
  :c2  => ("aba-, o-", "people")
  :c3  => ("um-", "a thing")
  :c4  => ("imi-", "plural of 3")
  :c5  => ("i-", "things, many loans")
  :c6  => ("ama-", "plural of 5")
  :c7  => ("isi-", "things, languages")
  :c8  => ("izi-", "plural of 7")
  :c9  => ("in-, im-, i-", "things, many loans")
  :c10 => ("izin-, izim-", "plural of 9 and 11")
  :c11 => ("u-, ulu-", "long things, ideas")
  :c14 => ("ubu-", "qualities")
  :c15 => ("uku-", "actions")
}

fn standard_row(class: Class) -> Row {
  (prefix, holds) = nouns_of(class)
  [subject, negative, object, possessive, demonstrative, relative] = forms_of(class)
  Row { class, prefix, holds, subject, negative, object, possessive, demonstrative, relative }
}

pub const standard_forms = Concords { rows: Class.all.map(standard_row) }
