// A teacher's changes to the tables. A row that another tab has removed meanwhile is added again
// when it's saved.
import unicode
import ./course { Course, Frame, Noun }

pub data AlreadyListed {}

// Adds a noun, or puts it in the place of the one whose word is `replacing`. It's paired with just
// the frames whose texts are in `paired`.
pub fn save_noun(edit course: Course, replacing: Text?, noun: Noun, paired: [Text]) {
  key = unicode.lower(noun.word)
  if course.nouns.any(other => other.word != replacing and unicode.lower(other.word) == key) {
    fail AlreadyListed {}
  }

  match course.nouns.find_where(other => other.word == replacing) {
    some(position) => course.nouns[position] = noun
    none => course.nouns.push(noun)
  }

  for edit frame in course.frames {
    frame.nouns.retain(word => word != replacing and word != noun.word)
    if paired.has(frame.pattern.text) { frame.nouns.push(noun.word) }
  }
}

pub fn remove_noun(edit course: Course, word: Str) {
  course.nouns.retain(noun => noun.word != word)
  for edit frame in course.frames { frame.nouns.retain(other => other != word) }
}

pub fn approve_noun(edit course: Course, word: Str, is_approved: Bool) {
  position = course.nouns.find_where(noun => noun.word == word) else return
  course.nouns[position].is_approved = is_approved
}

// Adds a frame, or puts it in the place of the one whose text is `replacing`.
pub fn save_frame(edit course: Course, replacing: Text?, frame: Frame) {
  text = frame.pattern.text
  if text != replacing and course.frame(text) is not none { fail AlreadyListed {} }
  match course.frames.find_where(other => other.pattern.text == replacing) {
    some(position) => course.frames[position] = frame
    none => course.frames.push(frame)
  }
}

pub fn remove_frame(edit course: Course, text: Str) {
  course.frames.retain(frame => frame.pattern.text != text)
}

pub fn approve_frame(edit course: Course, text: Str, is_approved: Bool) {
  position = course.frames.find_where(frame => frame.pattern.text == text) else return
  course.frames[position].is_approved = is_approved
}
