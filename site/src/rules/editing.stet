// A teacher's changes to the tables. A row that another tab has removed meanwhile is added again
// when it's saved.
import unicode
import ./course { Course, Frame, Noun }

pub data AlreadyListed {}

// Adds a noun, or puts it in the place of the one whose word is `replacing`. It's paired with just
// the frames whose texts are in `paired`.
pub fn save_noun(edit course: Course, replacing: Text?, noun: Noun, paired: [Text]) {
  claim if fails { identical(course, old course) }
  claim fails == any other in (old course).nouns {
    other.word != replacing and unicode.lower(other.word) == unicode.lower(noun.word)
  }

  claim if succeeds {
    every other: Noun {
      course.nouns.has(other)
        == (other == noun or ((old course).nouns.has(other) and other.word != replacing))
    }
  }

  // It's in just the frames that she ticked, and no frame gains or loses anything else.
  claim course.concords == (old course).concords and course.frames.size == (old course).frames.size
  claim if succeeds {
    every at, was in (old course).frames {
      frame = course.frames[at]
      differs_only_in_nouns(frame, was) and every word: Text {
        frame.nouns.has(word)
          == if word == noun.word {
            paired.has(was.pattern.text)
          } else {
            was.nouns.has(word) and word != replacing
          }
      }
    }
  }

  key = unicode.lower(noun.word)
  if course.nouns.any(other => other.word != replacing and unicode.lower(other.word) == key) {
    fail AlreadyListed {}
  }

  match course.nouns.find_where(other => other.word == replacing) {
    some(position) => course.nouns[position] = noun
    none => course.nouns.push(noun)
  }

  for edit frame in course.frames {
    frame.nouns.retain(word => word != replacing and word != noun.word)
    if paired.has(frame.pattern.text) { frame.nouns.push(noun.word) }
  }
}

pub fn remove_noun(edit course: Course, word: Str) {
  claim every noun: Noun {
    course.nouns.has(noun) == ((old course).nouns.has(noun) and noun.word != word)
  }

  claim course.concords == (old course).concords and course.frames.size == (old course).frames.size
  claim every at, was in (old course).frames {
    frame = course.frames[at]
    differs_only_in_nouns(frame, was) and every other: Text {
      frame.nouns.has(other) == (was.nouns.has(other) and other != word)
    }
  }

  course.nouns.retain(noun => noun.word != word)
  for edit frame in course.frames { frame.nouns.retain(other => other != word) }
}

pub fn approve_noun(edit course: Course, word: Str, is_approved: Bool) {
  claim course.nouns == (old course).nouns.map(noun => if noun.word == word {
    Noun { ..noun, is_approved }
  } else {
    noun
  })

  claim course.frames == (old course).frames and course.concords == (old course).concords

  position = course.nouns.find_where(noun => noun.word == word) else return
  course.nouns[position].is_approved = is_approved
}

// Adds a frame, or puts it in the place of the one whose text is `replacing`.
pub fn save_frame(edit course: Course, replacing: Text?, frame: Frame) {
  claim if fails { identical(course, old course) }
  claim fails == any other in (old course).frames {
    other.pattern.text != replacing and other.pattern.text == frame.pattern.text
  }

  claim if succeeds {
    every other: Frame {
      course.frames.has(other)
        == (other == frame or ((old course).frames.has(other) and other.pattern.text != replacing))
    }
  }

  claim course.nouns == (old course).nouns and course.concords == (old course).concords

  text = frame.pattern.text
  if text != replacing and course.frame(text) is not none { fail AlreadyListed {} }
  match course.frames.find_where(other => other.pattern.text == replacing) {
    some(position) => course.frames[position] = frame
    none => course.frames.push(frame)
  }
}

pub fn remove_frame(edit course: Course, text: Str) {
  claim every frame: Frame {
    course.frames.has(frame) == ((old course).frames.has(frame) and frame.pattern.text != text)
  }

  claim course.nouns == (old course).nouns and course.concords == (old course).concords

  course.frames.retain(frame => frame.pattern.text != text)
}

pub fn approve_frame(edit course: Course, text: Str, is_approved: Bool) {
  claim course.frames == (old course).frames.map(frame => if frame.pattern.text == text {
    Frame { ..frame, is_approved }
  } else {
    frame
  })

  claim course.nouns == (old course).nouns and course.concords == (old course).concords

  position = course.frames.find_where(frame => frame.pattern.text == text) else return
  course.frames[position].is_approved = is_approved
}

spec fn differs_only_in_nouns(frame: Frame, was: Frame) -> Bool {
  frame.pattern == was.pattern
    and frame.english == was.english
    and frame.is_approved == was.is_approved
}
