import json
import ../helpers { starter_noun }
import ./starter_course { starter_course }

fn sentence_with(word: Str, frame: Int) -> Sentence {
  Sentence.of(starter_noun(word), starter_course().frames[frame]) else panic("not approved")
}

test "a sentence is written in both languages" {
  one = sentence_with("ikhadi", 0)
  expect one.zulu(starter_course().concords) == "Ikhadi lakho livinjiwe, kodwa sizolivula."
  expect one.english() == "Your card is blocked, but we will unblock it."
  many = sentence_with("iziguli", 6)
  expect many.zulu(starter_course().concords) == "Iziguli lezi zilindile; ngizozisiza manje."
  expect many.english() == "These patients are waiting; I will help them now."
}

test "a translation's other brackets are left as they are" {
  expect english_with("[noun] [sic] ]a[", starter_noun("imali")) == "Money [sic] ]a["
}

test "a sentence needs an approved noun, an approved frame, and the two to be paired" {
  (card, frame) = (starter_noun("ikhadi"), starter_course().frames[0])
  expect Sentence.of(card, frame) is not none
  expect Sentence.of(Noun { ..card, is_approved: false }, frame) is none
  expect Sentence.of(card, Frame { ..frame, is_approved: false }) is none
  expect Sentence.of(starter_noun("udokotela"), frame) is none
}

test "the starter's frames name real nouns, and each noun has several frames" {
  for frame in starter_course().frames {
    expect starter_course().sentences_in(frame).size == frame.nouns.size
  }

  expect starter_course().nouns.all(noun => starter_course().sentences_with(noun).size >= 3)
}

test "a course reads back from JSON, unless it breaks a rule" {
  text = json.encode(starter_course())
  expect json.try_decode<Course>(text) == starter_course()
  expect json.try_decode<Course>(text.replace("udokotela", "Umphathi")) is none
  expect json.try_decode<Course>(text.replace("[subject]fikile", "ufikile")) is none
}
