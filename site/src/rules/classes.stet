// Zulu's noun classes, and the table of linking forms by which other words agree with them.
import fields
import json { Json }

// The classes have their usual numbers, and Zulu has no 12 or 13. Classes 1a and 2a take the same
// forms as 1 and 2, so their nouns are listed there.
pub table Class | number: Int {
  c1            | 1
  c2            | 2
  c3            | 3
  c4            | 4
  c5            | 5
  c6            | 6
  c7            | 7
  c8            | 8
  c9            | 9
  c10           | 10
  c11           | 11
  c14           | 14
  c15           | 15
}

// The ways in which a word can depend on a noun.
pub table Link  | title: Str      | role: Str {
  subject       | "Subject"       | "the noun does something"
  negative      | "Negative"      | "it doesn’t"
  object        | "Object"        | "something is done to it"
  possessive    | "Possessive"    | "it’s someone’s"
  demonstrative | "Demonstrative" | "“this” or “these”"
  relative      | "Relative"      | "“that” or “which”, before a description"
}

const max_spelling_size = 12

pub fn is_spelling(text: Str) -> Bool {
  1 <= text.size <= max_spelling_size and text.bytes.all(letter => letter is 'a'..='z')
}

// One cell of the table. Where several spellings are right, as in "la/lawa", the page shows the
// first and accepts them all.
pub type Form = Text
  where it.split('/').all(is_spelling), "must be small letters, with / between spellings"

pub data Row {
  class: Class,
  prefix: Text,
  holds: Text,
  subject: Form,
  negative: Form,
  object: Form,
  possessive: Form,
  demonstrative: Form,
  relative: Form,
}

pub Row is Json
pub Row is fields.Fields

pub fn Row.cell(self, link: Link) -> Str {
  match link {
    :subject => @subject
    :negative => @negative
    :object => @object
    :possessive => @possessive
    :demonstrative => @demonstrative
    :relative => @relative
  }
}

// The whole table. Linguists call its forms concords.
pub data Concords { rows: List<Row> }
  where rows.map(row => row.class) == Class.all, "must have a row for each class, in order"

pub Concords is Json

pub fn Concords.row(self, class: Class) -> read Row {
  claim result.class == class and @rows.has(result)

  @rows[Int(class)]
}

// What the teacher has written for a link. The claims read the table by this, so that a slip in
// `cell` can't be in them too.
spec fn written(row: Row, link: Link) -> [u8] {
  if link is :subject { return row.subject }
  if link is :negative { return row.negative }
  if link is :object { return row.object }
  if link is :possessive { return row.possessive }
  if link is :demonstrative { return row.demonstrative }
  row.relative
}

// The spelling that the page shows.
pub fn Concords.form(self, class: Class, link: Link) -> Text {
  claim every row in @rows {
    if row.class == class { result == written(row, link).parts('/')[0] }
  }

  // Copying the page's own correction is never marked wrong.
  claim @accepts(class, link, result)

  @row(class).cell(link).cut('/').0
}

pub fn Concords.accepts(self, class: Class, link: Link, spelling: Str) -> Bool {
  claim result == any row in @rows {
    row.class == class and written(row, link).parts('/').has(spelling)
  }

  // A blank is never right, and nor is hedging with "la/lawa".
  claim if result {
    is_spelling(spelling) and spelling.size > 0 and not spelling.has('/')
  }

  @row(class).cell(link).split('/').any(accepted => accepted == spelling)
}

pub fn Concords.with_row(self, row: Row) -> Concords {
  claim every class: Class {
    result.row(class) == if class == row.class { row } else { @row(class) }
  }

  Concords { rows: @rows.map(other => if other.class == row.class { row } else { other }) }
}
