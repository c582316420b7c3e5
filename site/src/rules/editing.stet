// A teacher's changes to the tables.
import unicode
import ./course { Course, Frame, Noun }

pub data AlreadyListed {}

// Adds a noun, or puts it in the place of the one whose word is `replacing`. It's paired with just
// the frames whose texts are in `paired`.
pub fn with_noun(course: Course, replacing: Text?, noun: Noun, paired: [Text]) -> Course {
  is_taken = course.nouns.any(
    other => other.word != replacing and unicode.lower(other.word) == unicode.lower(noun.word)
  )
  if is_taken { fail AlreadyListed {} }

  nouns = put(course.nouns, course.nouns.find_where(other => other.word == replacing), noun)
  frames = course.frames.map(frame => {
    var words = frame.nouns.filter(word => word != replacing and word != noun.word)
    if paired.has(frame.pattern.text) { words.push(noun.word) }
    Frame { ..frame, nouns: words }
  })

  Course { ..course, nouns, frames }
}

pub fn without_noun(course: Course, word: Str) -> Course {
  Course {
    ..course,
    nouns: course.nouns.filter(noun => noun.word != word),
    frames: course.frames.map(frame => Frame {
      ..frame,
      nouns: frame.nouns.filter(other => other != word),
    }),
  }
}

pub fn with_noun_approval(course: Course, word: Str, is_approved: Bool) -> Course {
  nouns =
    course.nouns.map(noun => if noun.word == word { Noun { ..noun, is_approved } } else { noun })
  Course { ..course, nouns }
}

// Adds a frame, or puts it in the place of the one whose text is `replacing`.
pub fn with_frame(course: Course, replacing: Text?, frame: Frame) -> Course {
  text = frame.pattern.text
  if text != replacing and course.frame(text) is not none { fail AlreadyListed {} }
  position = course.frames.find_where(other => other.pattern.text == replacing)
  Course { ..course, frames: put(course.frames, position, frame) }
}

pub fn without_frame(course: Course, text: Str) -> Course {
  Course { ..course, frames: course.frames.filter(frame => frame.pattern.text != text) }
}

pub fn with_frame_approval(course: Course, text: Str, is_approved: Bool) -> Course {
  frames = course.frames.map(frame => if frame.pattern.text == text {
    Frame { ..frame, is_approved }
  } else {
    frame
  })

  Course { ..course, frames }
}

// A row that another tab has removed meanwhile has no position, so it's added again.
fn put<T: Copy>(items: [T], position: Size?, item: T) -> List<T> {
  var changed: List<T> = items
  if position is some(at) { changed[at] = item } else { changed.push(item) }
  changed
}
