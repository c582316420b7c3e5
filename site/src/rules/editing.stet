// A teacher's changes to the tables, which another tab may have changed while she was editing.
import unicode
import ./classes { Class, Link, Row }
import ./course { Course, Frame, Noun }

pub type Refusal = already_listed | changed_elsewhere

// A noun, and the texts of the frames that are ticked for it.
pub data NounEntry { noun: Noun, paired: List<Text> }

pub fn noun_entry(course: Course, word: Str) -> NounEntry? {
  frames = course.frames.filter(frame => frame.nouns.has(word))
  NounEntry { noun: try course.noun(word), paired: frames.map(frame => frame.pattern.text) }
}

// Adds a noun, or puts it in the place of `seen`, which is the one that her form was opened on.
// It's paired with just the frames whose texts are in `paired`.
pub fn save_noun(edit course: Course, seen: NounEntry?, noun: Noun, paired: [Text]) {
  spec replaced = seen?.noun.word

  // She never saves over an approval, a tick or a wording that she hasn't seen.
  claim if succeeds and seen is some(entry) { has_noun_as_seen(old course, entry) }

  claim if fails { identical(course, old course) }
  spec is_stale = seen is some(entry) and not has_noun_as_seen(old course, entry)
  claim fails
    == (is_stale or any other in (old course).nouns {
      other.word != replaced and unicode.lower(other.word) == unicode.lower(noun.word)
    })

  claim if succeeds {
    every other: Noun {
      course.nouns.has(other)
        == (other == noun or ((old course).nouns.has(other) and other.word != replaced))
    }
  }

  // It's in just the frames that she ticked, and no frame gains or loses anything else.
  claim course.concords == (old course).concords and course.frames.size == (old course).frames.size
  claim if succeeds {
    every at, was in (old course).frames {
      frame = course.frames[at]
      differs_only_in_nouns(frame, was) and every word: Text {
        frame.nouns.has(word)
          == if word == noun.word {
            paired.has(was.pattern.text)
          } else {
            was.nouns.has(word) and word != replaced
          }
      }
    }
  }

  if seen is some(entry) and has_noun_changed(course, entry) { fail Refusal.changed_elsewhere }
  replacing = seen?.noun.word
  key = unicode.lower(noun.word)
  if course.nouns.any(other => other.word != replacing and unicode.lower(other.word) == key) {
    fail Refusal.already_listed
  }

  match course.nouns.find_where(other => other.word == replacing) {
    some(position) => course.nouns[position] = noun
    none => course.nouns.push(noun)
  }

  for edit frame in course.frames {
    frame.nouns.retain(word => word != replacing and word != noun.word)
    if paired.has(frame.pattern.text) { frame.nouns.push(noun.word) }
  }
}

fn has_noun_changed(course: Course, seen: NounEntry) -> Bool {
  not course.nouns.has(seen.noun)
    or course.frames.any(
      frame => frame.nouns.has(seen.noun.word) != seen.paired.has(frame.pattern.text)
    )
}

pub fn remove_noun(edit course: Course, word: Str) {
  claim every noun: Noun {
    course.nouns.has(noun) == ((old course).nouns.has(noun) and noun.word != word)
  }

  claim course.concords == (old course).concords and course.frames.size == (old course).frames.size
  claim every at, was in (old course).frames {
    frame = course.frames[at]
    differs_only_in_nouns(frame, was) and every other: Text {
      frame.nouns.has(other) == (was.nouns.has(other) and other != word)
    }
  }

  course.nouns.retain(noun => noun.word != word)
  for edit frame in course.frames { frame.nouns.retain(other => other != word) }
}

pub fn approve_noun(edit course: Course, word: Str, is_approved: Bool) {
  claim course.nouns == (old course).nouns.map(noun => if noun.word == word {
    Noun { ..noun, is_approved }
  } else {
    noun
  })

  claim course.frames == (old course).frames and course.concords == (old course).concords

  position = course.nouns.find_where(noun => noun.word == word) else return
  course.nouns[position].is_approved = is_approved
}

// Adds a frame, or puts it in the place of `seen`, which is the one that her form was opened on.
pub fn save_frame(edit course: Course, seen: Frame?, frame: Frame) {
  spec replaced = seen?.pattern.text

  // She never saves over an approval, a tick or a wording that she hasn't seen.
  claim if succeeds and seen is some(was) { has_frame_as_seen(old course, was) }

  claim if fails { identical(course, old course) }
  spec is_stale = seen is some(was) and not has_frame_as_seen(old course, was)
  claim fails
    == (is_stale or any other in (old course).frames {
      other.pattern.text != replaced and other.pattern.text == frame.pattern.text
    })

  claim if succeeds {
    every other: Frame {
      course.frames.has(other)
        == (other == frame or ((old course).frames.has(other) and other.pattern.text != replaced))
    }
  }

  claim course.nouns == (old course).nouns and course.concords == (old course).concords

  if seen is some(was) and has_frame_changed(course, was) { fail Refusal.changed_elsewhere }
  (replacing, text) = (seen?.pattern.text, frame.pattern.text)
  if text != replacing and course.frame(text) is not none { fail Refusal.already_listed }
  match course.frames.find_where(other => other.pattern.text == replacing) {
    some(position) => course.frames[position] = frame
    none => course.frames.push(frame)
  }
}

// The order of its nouns doesn't count, since saving a noun can change that.
fn has_frame_changed(course: Course, seen: Frame) -> Bool {
  not course.frames.any(
    frame => frame.pattern == seen.pattern
      and frame.english == seen.english
      and frame.is_approved == seen.is_approved
      and frame.nouns.all(word => seen.nouns.has(word))
      and seen.nouns.all(word => frame.nouns.has(word))
  )
}

pub fn remove_frame(edit course: Course, text: Str) {
  claim every frame: Frame {
    course.frames.has(frame) == ((old course).frames.has(frame) and frame.pattern.text != text)
  }

  claim course.nouns == (old course).nouns and course.concords == (old course).concords

  course.frames.retain(frame => frame.pattern.text != text)
}

pub fn approve_frame(edit course: Course, text: Str, is_approved: Bool) {
  claim course.frames == (old course).frames.map(frame => if frame.pattern.text == text {
    Frame { ..frame, is_approved }
  } else {
    frame
  })

  claim course.nouns == (old course).nouns and course.concords == (old course).concords

  position = course.frames.find_where(frame => frame.pattern.text == text) else return
  course.frames[position].is_approved = is_approved
}

// Saves a row of linking forms, which was `seen` when she began to change it.
pub fn save_row(edit course: Course, seen: Row, row: Row) {
  // The cells that she changed are saved, and every other cell stays as it is now.
  claim every class: Class {
    (was, now) = ((old course).concords.row(class), course.concords.row(class))
    if class != row.class {
      now == was
    } else {
      now.prefix == (if row.prefix == seen.prefix { was.prefix } else { row.prefix })
        and now.holds == (if row.holds == seen.holds { was.holds } else { row.holds })
        and every link: Link {
          now.cell(link)
            == if row.cell(link) == seen.cell(link) { was.cell(link) } else { row.cell(link) }
        }
    }
  }

  claim course.nouns == (old course).nouns and course.frames == (old course).frames

  current = course.concords.row(row.class)
  course.concords = course.concords.with_row(Row {
    class: row.class,
    prefix: merged(seen.prefix, row.prefix, current.prefix),
    holds: merged(seen.holds, row.holds, current.holds),
    subject: merged(seen.subject, row.subject, current.subject),
    negative: merged(seen.negative, row.negative, current.negative),
    object: merged(seen.object, row.object, current.object),
    possessive: merged(seen.possessive, row.possessive, current.possessive),
    demonstrative: merged(seen.demonstrative, row.demonstrative, current.demonstrative),
    relative: merged(seen.relative, row.relative, current.relative),
  })
}

fn merged<T: Equal + Copy>(seen: T, edited: T, current: T) -> T {
  if edited == seen { current } else { edited }
}

spec fn has_noun_as_seen(course: Course, seen: NounEntry) -> Bool {
  course.nouns.has(seen.noun) and every frame in course.frames {
    frame.nouns.has(seen.noun.word) == seen.paired.has(frame.pattern.text)
  }
}

spec fn has_frame_as_seen(course: Course, seen: Frame) -> Bool {
  any frame in course.frames {
    differs_only_in_nouns(frame, seen)
      and every word: Text { frame.nouns.has(word) == seen.nouns.has(word) }
  }
}

spec fn differs_only_in_nouns(frame: Frame, was: Frame) -> Bool {
  frame.pattern == was.pattern
    and frame.english == was.english
    and frame.is_approved == was.is_approved
}
