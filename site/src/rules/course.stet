// The teacher's tables, and the sentences that they allow.
import json { Json }
import unicode
import ./classes { Class, Concords }
import ./pattern { Pattern }

pub type Filled = Text where not it.is_blank(), "can’t be blank"

// A noun is known by its word. `is_plural` is about its English meaning.
pub data Noun {
  key word: Filled,
  meaning: Filled,
  is_plural: Bool,
  class: Class,
  is_approved: Bool,
}

// A frame is known by its pattern's text. `nouns` has the words that make sense in it.
pub data Frame { pattern: Pattern, english: Filled, nouns: List<Text>, is_approved: Bool }

pub data Course { concords: Concords, nouns: List<Noun>, frames: List<Frame> }
  where are_distinct(nouns.map(noun => unicode.lower(noun.word))), "lists a noun twice",
    are_distinct(frames.map(frame => frame.pattern.text)), "lists a frame twice"

pub Noun is Json
pub Frame is Json
pub Course is Json

fn are_distinct(names: [Text]) -> Bool {
  claim result == every at, name in names { not names[..at].has(name) }

  Set.of(names).size == names.size
}

// A noun in a frame. Every exercise gets its sentences as this type, which only this file can make.
pub type Sentence { pub readonly noun: Noun, pub readonly frame: Frame }
  claim @noun.is_approved and @frame.is_approved and @frame.nouns.has(@noun.word)

pub fn Sentence.of(noun: Noun, frame: Frame) -> Sentence? {
  spec is_allowed = noun.is_approved and frame.is_approved and frame.nouns.has(noun.word)
  claim (result is not none) == is_allowed
  claim if result is some(sentence) { sentence.noun == noun and sentence.frame == frame }

  if not (noun.is_approved and frame.is_approved and frame.nouns.has(noun.word)) { return none }
  Sentence { noun, frame }
}

pub fn Sentence.zulu(self, concords: Concords) -> Text {
  @frame.pattern.written_with(concords, @noun.word, @noun.class)
}

pub fn Sentence.english(self) -> Text { english_with(@frame.english, @noun) }

// Fills in a translation such as "Your [noun] [has/have] arrived."
pub fn english_with(english: Str, noun: Noun) -> Text {
  var written = ""
  var rest: Str = english
  while rest.cut('[') is (before, some(opened)) and opened.cut(']') is (hole, some(after)) {
    written.add(before)
    written.add(match hole.cut('/') {
      (singular, some(plural)) => if noun.is_plural { plural } else { singular }
      else => if hole.lower_ascii() == "noun" { noun.meaning } else { "[{hole}]" }
    })

    rest = after
  }

  pattern.capitalized(written + rest)
}

pub fn Course.noun(self, word: Str) -> Noun? {
  claim if result is some(noun) { @nouns.has(noun) and noun.word == word }
  claim every noun in @nouns {
    if noun.word == word { result == noun }
  }

  @nouns.first_where(noun => noun.word == word)
}

pub fn Course.frame(self, text: Str) -> Frame? {
  @frames.first_where(frame => frame.pattern.text == text)
}

// Whether a sentence's noun and frame are this course's, as they stand, and not some other copies.
pub spec fn Course.allows(self, sentence: Sentence) -> Bool {
  @nouns.has(sentence.noun) and @frames.has(sentence.frame)
}

pub fn Course.sentences_with(self, noun: Noun) -> List<Sentence> {
  claim every sentence: Sentence {
    result.has(sentence) == (sentence.noun == noun and @frames.has(sentence.frame))
  }

  @frames.filter_map(frame => Sentence.of(noun, frame))
}

pub fn Course.sentences_in(self, frame: Frame) -> List<Sentence> {
  claim every sentence: Sentence {
    result.has(sentence) == (sentence.frame == frame and @nouns.has(sentence.noun))
  }

  @nouns.filter_map(noun => Sentence.of(noun, frame))
}

// The classes of the nouns that make a sentence with this frame.
pub fn Course.classes_in(self, frame: Frame) -> List<Class> {
  claim every class: Class {
    result.has(class)
      == any noun in @nouns { noun.class == class and Sentence.of(noun, frame) is not none }
  }

  if not frame.is_approved { return [] }
  ticked = Set.of(frame.nouns)
  Class.all.filter(
    class => @nouns.any(noun => noun.class == class and noun.is_approved and ticked.has(noun.word))
  )
}
