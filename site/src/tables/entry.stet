// What the editor saves and deletes, which is a noun with its ticks, or a frame.
import ../rules/course { Course, Frame }
import ../rules/editing {
  NounEntry, Refusal, noun_entry, remove_frame, remove_noun, save_frame, save_noun,
}

pub trait Entry {
  // `seen` is the entry that this one replaces, as she last saw it.
  save_in(self, edit course: Course, seen: Self?) fails Refusal uses nothing
  remove_from(self, edit course: Course) uses nothing

  // What these tables now have under its name.
  latest_in(self, course: Course) -> Self? uses nothing
  is_approved(self) -> Bool uses nothing

  already_listed(self) -> Text uses nothing

  // How many sentences it has in these tables.
  sentence_count(self, course: Course) -> Text uses nothing

  // The title and the detail of the question that's asked before it's deleted.
  delete_question(self) -> (Text, Text) uses nothing
}

pub NounEntry is Entry {
  fn save_in(self, edit course: Course, seen: NounEntry?) {
    save_noun(edit course, seen, @noun, @paired)
  }

  fn remove_from(self, edit course: Course) { remove_noun(edit course, @noun.word) }

  fn latest_in(self, course: Course) -> NounEntry? { noun_entry(course, @noun.word) }

  fn is_approved(self) -> Bool { @noun.is_approved }

  fn already_listed(self) -> Text { "“{@noun.word}” is already in the table." }

  fn sentence_count(self, course: Course) -> Text {
    "It’s in {course.sentences_with(@noun).size.with_noun("sentence", "sentences")}."
  }

  fn delete_question(self) -> (Text, Text) { ("Delete {@noun.word}?", "") }
}

pub Frame is Entry {
  fn save_in(self, edit course: Course, seen: Frame?) { save_frame(edit course, seen, self) }

  fn remove_from(self, edit course: Course) { remove_frame(edit course, @pattern.text) }

  fn latest_in(self, course: Course) -> Frame? { course.frame(@pattern.text) }

  fn is_approved(self) -> Bool { @is_approved }

  fn already_listed(self) -> Text { "That frame is already in the table." }

  fn sentence_count(self, course: Course) -> Text {
    "It makes {course.sentences_in(self).size.with_noun("sentence", "sentences")}."
  }

  fn delete_question(self) -> (Text, Text) { ("Delete this frame?", @pattern.text) }
}
