// What a tab does with changes that it couldn't save.
import json
import random
import test_tabs { BrowserTab, css, open_blank_tab, open_tab, wait }
import ./helpers {
  answer, answer_for, answer_rightly, click_all, copy_storage, five_nouns, in_other_tab, march_1,
  open_with, open_with_record, saved_course,
}
import ./rules/course { Course }
import ./rules/record { Record }
import ./store { Learner }

with test_tabs

const answers_unsaved = "Your latest answers couldn’t be saved"
const answers_dropped = "unsaved answers were dropped"
const tables_unsaved = "The latest changes to the tables couldn’t be saved"
const tables_dropped = "unsaved changes to the tables were dropped"

const screens: List<Str> = ["Progress", "Tables", "Practice"]

// What its alerts say, in the order of the four above.
fn alerts(tab: BrowserTab) -> List<Str> {
  known: List<Str> = [answers_unsaved, answers_dropped, tables_unsaved, tables_dropped]
  shown = tab.texts(css("[role=alert]"))
  found = known.filter(words => shown.any(text => text.contains(words)))
  expect found.size == shown.size
  found
}

fn open_with_unsaved_answer() -> BrowserTab {
  tab = open_with(five_nouns())
  tab.set_storage_full(true)
  answer_for(tab, "ikhadi", ["la", "li"])
  for screen in screens {
    tab.click(screen)
    expect alerts(tab) == [answers_unsaved] and tab.count(css("[role=alert] button")) == 0
  }

  tab.set_storage_full(false)
  tab
}

fn miss_three_nouns(tab: BrowserTab, expected_alerts: List<Str>) {
  for word in ["isicelo", "isiguli", "ucingo"] {
    answer_for(tab, word, ["la", "li"])
    tab.press("enter")
    expect alerts(tab) == expected_alerts
    tab.click("Leave the drill")
  }

  tab.reload()
  tab.click("Progress")
  expect tab.texts(css(".spots b")).sorted() == ["isicelo", "isiguli", "ucingo"]
}

test "unsaved answers are dropped once another tab saves, and later ones are saved" {
  tab = open_with_unsaved_answer()
  is_heard = each(true, false)
  in_other_tab(tab, is_heard, other => {
    for _ in 0..2 {
      answer_for(other, "ikhadi", ["la", "li"])
      other.press("enter")
    }
  })

  if not is_heard {
    click_all(tab, each<List<Str>>(["Next"], ["Progress", "Practice"]))
  }

  expect alerts(tab) == [answers_dropped] and tab.is_visible("2 of 10 sentences")
  miss_three_nouns(tab, [answers_dropped])
  expect tab.texts(css(".totals dd")) == ["5", "2", "3", "0"]
}

test "unsaved answers are saved with the next, if another tab has saved none" {
  tab = open_with_unsaved_answer()
  in_other_tab(tab, true, other => other.click("Another sentence"))
  tab.click("Next")
  expect alerts(tab) == [answers_unsaved]
  miss_three_nouns(tab, [])
  expect tab.texts(css(".totals dd")) == ["4", "1", "3", "0"]
}

test "a tab that couldn't save doesn't pass a recall that another has missed" {
  card = five_nouns().nouns[0]
  var record = Record()
  record.mark_class(five_nouns().nouns[2], :c5, march_1 - 5)
  record.mark_class(card, :c7, march_1 - 11)
  for day in [march_1 - 10, march_1 - 7] { record.mark_class(card, :c5, day, is_recall: true) }
  record.leave_drill()

  tab = open_with_record(five_nouns(), record)
  tab.set_storage_full(true)
  answer(tab, ["sa", "si"])
  tab.set_storage_full(false)
  is_heard = each(true, false)
  in_other_tab(tab, is_heard, other => {
    answer_for(other, "isicelo", ["sa", "si"])
    other.press("enter")
    expect other.is_visible("Recall 3 of 3: the class of ikhadi")
    answer(other, ["sa", "si"])
  })

  if not is_heard { tab.click("Next") }
  expect tab.count(css(".recall-bar")) == 0 and alerts(tab) == [answers_dropped]
  tab.click("Leave the drill")
  expect tab.count(css(".recall-bar")) == 0
  tab.click("Progress")
  expect tab.texts(css(".spots li div", showing: "ikhadi"))
    == ["ikhadi Class 5 · 2 mistakes 0 of 3 passed · next on Mar 2, 2027"]
}

fn withdrawn_in(tab: BrowserTab) -> List<Text> {
  five_nouns().nouns
    .map(noun => Text(noun.word))
    .filter(word => not tab.is_checked("Approve {word}"))
}

test "unsaved tables are dropped once another tab saves, and later changes are saved" {
  set_time_limit(120s)
  tab = open_with(five_nouns())
  tab.set_storage_full(true)
  click_all(tab, ["Tables", "Approve ucingo"])
  expect alerts(tab) == [tables_unsaved] and withdrawn_in(tab) == ["ucingo"]
  tab.set_storage_full(false)
  is_heard = each(true, false)
  in_other_tab(tab, is_heard, other => click_all(other, ["Tables", "Approve ikhadi"]))

  if not is_heard { tab.click("Tables") }
  expect alerts(tab) == [tables_dropped] and withdrawn_in(tab) == ["ikhadi"]
  tab.click("Practice")
  for _ in 0..20 {
    expect not tab.texts(css(".swap b")).has("ikhadi")
    tab.click("Another sentence")
  }

  other = open_tab("/?screen=tables")
  click_all(tab, ["Tables", "Approve isiguli"])
  expect withdrawn_in(other) == ["ikhadi", "isiguli"] and alerts(tab) == [tables_dropped]
  tab.click("Dismiss")
  expect alerts(tab).is_empty()
}

test "a change that finds another tab's save is made to that, and says what was dropped" {
  tab = open_with(five_nouns())
  tab.set_storage_full(true)
  click_all(tab, ["Tables", "Approve ucingo"])
  tab.set_storage_full(false)
  in_other_tab(tab, false, other => click_all(other, ["Tables", "Approve ikhadi"]))
  tab.click("Approve isiguli")
  expect alerts(tab) == [tables_dropped] and withdrawn_in(tab) == ["ikhadi", "isiguli"]
  tab.reload()
  expect withdrawn_in(tab) == ["ikhadi", "isiguli"]
}

test "Progress doesn't say that unsaved answers are kept" {
  tab = open_with_unsaved_answer()
  tab.click("Progress")
  expect tab.texts(css("main > header p")) == ["The latest is only in this tab."]
  click_all(tab, ["Tables", "Approve ucingo", "Progress"])
  expect tab.texts(css("main > header p")) == ["It’s kept in this browser."]
}

test "dropped answers and dropped tables each have a notice, which is dismissed by itself" {
  tab = open_with(five_nouns())
  tab.set_storage_full(true)
  answer_for(tab, "ikhadi", ["la", "li"])
  click_all(tab, ["Tables", "Approve ucingo"])
  tab.set_storage_full(false)
  in_other_tab(tab, true, other => {
    answer_for(other, "isicelo", ["sa", "si"])
    click_all(other, ["Tables", "Approve ikhadi"])
  })

  expect alerts(tab) == [answers_dropped, tables_dropped]
  tab.click(css("[role=alert]:first-child button"))
  expect alerts(tab) == [tables_dropped]
  tab.click("Progress")
  expect alerts(tab) == [tables_dropped]
}

test "starting over with storage full forgets only in that tab, until it's reloaded" {
  tab = open_with(five_nouns())
  answer_for(tab, "ikhadi", ["sa", "si"])
  tab.set_storage_full(true)
  click_all(tab, ["Progress", "Start over", "Forget it all"])
  expect tab.texts(css(".totals dd")) == ["0", "0", "0", "0"] and alerts(tab) == [answers_unsaved]
  expect tab.is_visible("The latest is only in this tab.")
  tab.reload()
  expect tab.texts(css(".spots b")) == ["ikhadi"] and alerts(tab).is_empty()
  expect tab.texts(css(".totals dd")) == ["1", "0", "1", "0"]
}

test "a file has the changes that couldn't be saved, and storage still doesn't" {
  tab = open_with(five_nouns())
  tab.set_storage_full(true)
  click_all(tab, ["Tables", "Approve ucingo", "Save to a file"])
  file = json.decode<Course>(tab.downloads()[0].body.utf8_lossy())
  expect file.nouns.map(noun => noun.is_approved) == [true, true, true, true, false]
  expect file.nouns[4].word == "ucingo"
  expect saved_course(tab) == five_nouns() and alerts(tab) == [tables_unsaved]
}

test "on a phone, the alerts are in view wherever she has scrolled to" {
  set_time_limit(120s)
  tab = open_with_unsaved_answer()
  tab.resize(360, 740)
  tab.set_storage_full(true)
  click_all(tab, ["Tables", "Approve ucingo"])
  tab.scroll_by("Approve ucingo", 0.0, 2000.0)
  wait(1s)
  (header, strip) =
    (tab.bounding_box(css(".shell > header")), tab.bounding_box(css(".save-alerts")))
  expect alerts(tab) == [answers_unsaved, tables_unsaved] and tab.bounding_box(css("h1")).y < 0.0
  for box in tab.bounding_boxes(css("[role=alert]")) {
    expect header.y + header.height <= box.y and box.y + box.height <= strip.y + strip.height + 0.5
  }
}

// A slow model of one tab's progress or tables. `seen` is what was saved when it last looked.
data Held<T> { seen: T, shown: T, was_dropped: Bool = false }

fn follow<T: Equal + Copy + Owned>(edit held: Held<T>, saved: T) {
  if saved == held.seen { return }
  held = Held {
    seen: saved,
    shown: saved,
    was_dropped: held.was_dropped or held.shown != held.seen,
  }
}

// Progress is how many sentences she has answered, and the tables are the nouns that are withdrawn.
data Model { answers: Held<Int>, withdrawn: Held<List<Text>> }

type Deed = answer | switch_card | switch_request | dismiss

data Step { is_second_tab: Bool, deed: Deed, is_full: Bool, is_heard: Bool }

fn expect_as_modeled(tab: BrowserTab, model: Model) {
  Model { answers, withdrawn } = model
  var expected = List<Str>()
  if answers.shown != answers.seen { expected.push(answers_unsaved) }
  if answers.was_dropped { expected.push(answers_dropped) }
  if withdrawn.shown != withdrawn.seen { expected.push(tables_unsaved) }
  if withdrawn.was_dropped { expected.push(tables_dropped) }
  tab.click("Tables")
  expect alerts(tab) == expected and withdrawn_in(tab) == withdrawn.shown
  click_all(tab, ["Practice", "Another sentence"])
  expect alerts(tab) == expected and tab.is_visible("{answers.shown} of 10 sentences")
  expect tab.texts(css(".swap b")).all(word => not withdrawn.shown.has(word))
}

fn carry_out(tab: BrowserTab, deed: Deed, edit model: Model) {
  match deed {
    :answer => {
      answer_rightly(tab)
      tab.click("Next")
      model.answers.shown += 1
    }
    :switch_card | :switch_request => {
      word = if deed is :switch_card { "ikhadi" } else { "isicelo" }
      click_all(tab, ["Tables", "Approve {word}"])
      was = copy model.withdrawn.shown
      model.withdrawn.shown = if was.has(word) {
        was.filter(other => other != word)
      } else {
        (was + [word]).sorted()
      }
    }
    :dismiss => {
      while tab.count("Dismiss") > 0 { tab.click(css("[role=alert]:last-child button")) }
      (model.answers.was_dropped, model.withdrawn.was_dropped) = (false, false)
    }
  }
}

// A run takes seconds, so there's a fixed number of them. Nine steps can't finish a round.
fn drawn_steps(seed: Int) -> List<Step> {
  var rng = random.new(seed)
  List.filled_by(9, _ => Step {
    is_second_tab: rng.below(2) == 0,
    deed: Deed.all[rng.below(Deed.all.size)],
    is_full: rng.below(2) == 0,
    is_heard: rng.below(2) == 0,
  })
}

test "whenever saves fail, each tab shows what's saved or says that it doesn't" {
  set_time_limit(5m)
  steps = drawn_steps(each(0..40))
  tabs = [open_with(five_nouns()), open_blank_tab(browser: "other")]
  copy_storage(tabs[0], tabs[1], true)
  tabs[1].visit("/")
  var saved_answers = 0, saved_withdrawn = List<Text>()
  fresh = Model { answers: Held { seen: 0, shown: 0 }, withdrawn: Held { seen: [], shown: [] } }
  var models = [fresh, fresh]
  for step in steps {
    (at, other) = if step.is_second_tab { (1, 0) } else { (0, 1) }
    follow(edit models[at].answers, saved_answers)
    follow(edit models[at].withdrawn, saved_withdrawn)
    expect_as_modeled(tabs[at], models[at])

    tabs[at].set_storage_full(step.is_full)
    carry_out(tabs[at], step.deed, edit models[at])
    tabs[at].set_storage_full(false)
    if not step.is_full and step.deed is not :dismiss {
      (saved_answers, saved_withdrawn) = (models[at].answers.shown, models[at].withdrawn.shown)
      (models[at].answers.seen, models[at].withdrawn.seen) = (saved_answers, saved_withdrawn)
    }

    expect_as_modeled(tabs[at], models[at])
    learner = json.decode<Learner>(tabs[at].stored(:local, "learner") else "\{}")
    course = saved_course(tabs[at]) else panic("the tables were saved")
    expect learner.rounds.beads.size == saved_answers
    expect course.nouns.filter(noun => not noun.is_approved).map(noun => Text(noun.word))
      == saved_withdrawn

    copy_storage(tabs[at], tabs[other], step.is_heard)
    if step.is_heard {
      follow(edit models[other].answers, saved_answers)
      follow(edit models[other].withdrawn, saved_withdrawn)
    }
  }
}
