// The tables and the steps that the tests share.
import json
import test_tabs { BrowserTab, css, open_blank_tab, wait }
import time
import ./rules/course { Course, Noun }
import ./rules/record { Record }
import ./rules/starter_course { starter_course }
import ./store { Learner }

// The starter's frames, by position.
pub const blocked = 0
pub const arrived = 1
pub const send = 4

pub const arrived_text = "[noun] [possessive]kho [subject]fikile."

// The day on which a test's clock starts.
pub const march_1 = 20_878

pub fn starter_noun(word: Str) -> Noun { starter_course().noun(word) else panic("no such noun") }

pub fn small_course(frame: Int, words: [Str]) -> Course {
  Course {
    ..starter_course(),
    nouns: starter_course().nouns.filter(noun => words.has(noun.word)),
    frames: [starter_course().frames[frame]],
  }
}

// Two nouns of class 5, two of class 7 and one of class 11, in that order.
pub fn five_nouns() -> Course {
  small_course(arrived, ["ikhadi", "iphasela", "isicelo", "isiguli", "ucingo"])
}

pub fn open_with(course: Course) -> BrowserTab {
  tab = open_blank_tab()
  tab.store(:local, "tables", json.encode(course))
  tab.visit("/")
  tab
}

pub fn saved_course(tab: BrowserTab) -> Course? {
  json.try_decode<Course>(try tab.stored(:local, "tables"))
}

pub fn open_tables_file(tab: BrowserTab, bytes: [u8]) {
  tab.add_file("tables.json", "application/json", bytes)
  tab.click("Open a file")
  tab.type(css("input[type=file]"), "tables.json")
}

// Opens a course of one frame, at a sentence whose new noun is the first of `words`.
pub fn open_at(frame: Int, words: [Str]) -> BrowserTab {
  tab = open_with(small_course(frame, words))
  skip_to(tab, words[0])
  tab
}

// Opens the teacher's screen on ikhadi and isiguli in the frame `arrived`, and takes these steps.
pub fn open_tables(steps: [Str] = []) -> BrowserTab {
  tab = open_at(arrived, ["ikhadi", "isiguli"])
  tab.click("Tables")
  click_all(tab, steps)
  tab
}

pub fn skip_to(tab: BrowserTab, word: Str) {
  for _ in 0..50 {
    if tab.texts(css(".swap .new b")) == [word] { return }
    tab.click("Another sentence")
  }

  panic("the noun never came up")
}

pub fn click_all(tab: BrowserTab, steps: [Str]) {
  for step in steps { tab.click(step) }
}

// Types over each blank in turn, pressing Enter after it.
pub fn answer(tab: BrowserTab, forms: [Str]) {
  for form in forms {
    tab.type(css("input:focus"), form)
    tab.press("enter")
  }
}

// Skips to a round's sentence for this noun and answers it, which leaves its verdict showing.
pub fn answer_for(tab: BrowserTab, word: Str, forms: [Str]) {
  skip_to(tab, word)
  answer(tab, forms)
}

// Answers a round's sentence for this noun wrongly, and leaves the drill that follows.
pub fn miss(tab: BrowserTab, word: Str, forms: [Str] = ["sa", "si"]) {
  answer_for(tab, word, forms)
  tab.press("enter")
  tab.click("Leave the drill")
}

// Repairs the sentence that's showing, which has to be in the frame `arrived`.
pub fn answer_rightly(tab: BrowserTab) {
  forms: [Str; 2] = match tab.texts(css(".chain .noun"))[0] {
    "Umphathi" => ["wa", "u"]
    "Ikhadi" | "Iphasela" => ["la", "li"]
    "Isicelo" | "Isiguli" => ["sa", "si"]
    "Ucingo" => ["lwa", "lu"]
    else => panic("that noun's forms aren't listed here")
  }

  answer(tab, forms)
}

pub fn feedback(tab: BrowserTab) -> List<Text> { tab.texts(css(".feedback [role=status] > *")) }

// A test's clock starts at 09:00 UTC on 1 March 2027. This comes back on another day of that month.
pub fn come_back_on(tab: BrowserTab, day: Int) {
  tab.hide()
  wait(24h * (day - time.date(Clock.now()).day))
  tab.show()
  tab.visit("/")
}

// These nouns' first recalls are due on 1 March. The first has been due the longest.
pub fn record_with_due(course: Course, words: [Str]) -> Record {
  var record = Record()
  for at, word in words {
    noun = course.noun(word) else panic("it's in the tables")
    record.mark_class(noun, :c15, march_1 - words.size + at)
  }

  record.leave_drill()
  record
}

pub fn open_with_record(course: Course, record: Record) -> BrowserTab {
  tab = open_blank_tab()
  tab.store(:local, "tables", json.encode(course))
  tab.store(:local, "learner", json.encode(Learner { record }))
  tab.visit("/")
  tab
}

pub fn copy_storage(from: BrowserTab, to: BrowserTab, is_heard: Bool) {
  for key in ["tables", "learner"] {
    text = from.stored(:local, key)
    if text != to.stored(:local, key) { to.store(:local, key, text, is_heard: is_heard) }
  }
}

// Takes these steps in a second tab, and closes it. Tabs of one browser always hear each other, so
// a save that isn't heard is made in another browser.
pub fn in_other_tab(tab: BrowserTab, is_heard: Bool, steps: fn(BrowserTab)) {
  other = if is_heard { open_blank_tab() } else { open_blank_tab(browser: "other") }
  copy_storage(tab, other, true)
  other.visit("/")
  steps(other)
  copy_storage(other, tab, false)
  other.close()
}
