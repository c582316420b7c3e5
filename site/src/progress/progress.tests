import json
import test_tabs { BrowserTab, css, open_tab, wait }
import ../helpers { answer, answer_for, arrived, click_all, miss, open_with, small_course }
import ../rules/classes { Row }
import ../rules/diagnosis { Answer }
import ../store { Learner }

with test_tabs

// A test's clock starts on 1 March 2027.
const due_tomorrow = "0 of 3 passed · next on Mar 2, 2027"

fn open_after_practice() -> BrowserTab {
  tab = open_with(small_course(arrived, ["ikhadi", "isiguli", "imali"]))
  miss(tab, "imali", ["la", "li"])
  miss(tab, "isiguli", ["wa", "u"])
  miss(tab, "ikhadi", ["wa", "u"])
  miss(tab, "ikhadi", ["wa", "u"])
  miss(tab, "isiguli", ["si", "si"])
  answer_for(tab, "imali", ["ya", "i"])
  tab.click("Next")
  answer_for(tab, "ikhadi", ["la", "li"])
  click_all(tab, ["Next", "Progress"])
  tab
}

fn listed(tab: BrowserTab, panel: Str) -> List<Text> { tab.texts(css("{panel} li div > *")) }

test "with nothing done, each list says what would go there" {
  tab = open_tab("/?screen=progress")
  expect tab.texts(css(".totals dd")) == ["0", "0", "0", "0"]
  expect tab.count(css(".panels p")) == 3 and tab.count(css(".panels li")) == 0
}

test "mistakes are listed under nouns or forms, and shared forms aren't given to one class" {
  tab = open_after_practice()
  expect tab.texts(css(".totals dd")) == ["7", "2", "4", "1"]
  expect listed(tab, ".spots.is-wrong_class") == [
    "ikhadi",
    "Class 5 · 2 mistakes",
    due_tomorrow,
    "imali",
    "Class 9 · 1 mistake",
    due_tomorrow,
    "isiguli",
    "Class 7 · 1 mistake",
    due_tomorrow,
  ]

  expect listed(tab, ".spots.is-wrong_form") == ["Class 7 possessive", "1 mistake", due_tomorrow]
  expect listed(tab, ".habits")
    == ["Class 1 or 3", "3 times, for isiguli, ikhadi", "Class 5", "1 time, for imali"]

  expect tab.texts(css(".forms mark")) == ["sa ×1"]
}

test "a weakness can be drilled from the list, and is then shown as mended" {
  tab = open_after_practice()
  click_all(tab, ["Drill the class of ikhadi", "Class 5", "Next"])
  answer(tab, ["la", "li"])
  click_all(tab, ["Next", "Class 5", "Progress"])
  expect listed(tab, ".spots.is-wrong_class")[6..]
    == ["ikhadi", "Class 5 · 2 mistakes, now mended", due_tomorrow]
  expect tab.texts(css(".spots.is-wrong_class h3")) == ["Open", "Mended"]
}

test "a form's mark counts its misses, and turns green once it's mended" {
  tab = open_after_practice()
  tab.click("Drill the class 7 possessive form")
  for form in ["si", "sa", "sa", "sa"] {
    answer(tab, [form])
    tab.press("enter")
  }

  tab.click("Progress")
  expect tab.texts(css(".forms mark.is-right")) == ["sa ×2"]
  expect tab.texts(css(".totals dd")) == ["7", "2", "4", "1"]
}

test "starting over asks first, and keeps the tables" {
  tab = open_after_practice()
  tables = tab.stored(:local, "tables")
  click_all(tab, ["Start over", "Cancel"])
  expect tab.texts(css(".totals dd"))[0] == "7"
  click_all(tab, ["Start over", "Forget it all"])
  expect tab.texts(css(".totals dd"))[0] == "0" and tab.count(css(".panels li")) == 0
  expect tab.stored(:local, "tables") == tables
}

test "starting over ends the drill that was showing" {
  tab = open_after_practice()
  tab.click("Drill the class of ikhadi")
  click_all(tab, ["Progress", "Start over", "Forget it all", "Practice"])
  expect tab.count(css(".drill-bar")) == 0 and tab.is_visible("Another sentence")
}

test "a noun that has lost its approval is still listed, but can't be drilled" {
  tab = open_after_practice()
  click_all(tab, ["Tables", "Approve ikhadi", "Progress"])
  expect listed(tab, ".spots.is-wrong_class")[0] == "ikhadi"
  expect tab.is_visible("Drill the class of imali")
    and not tab.is_visible("Drill the class of ikhadi")
}

test "a habit that three classes share names all three" {
  var course = small_course(arrived, ["ikhadi", "isiguli"])
  shared = Row { ..course.concords.row(:c11), possessive: "lwa/wa", subject: "lu/u" }
  course.concords = course.concords.with_row(shared)
  tab = open_with(course)
  miss(tab, "ikhadi", ["wa", "u"])
  tab.click("Progress")
  expect listed(tab, ".habits") == ["Class 1, 3 or 11", "1 time, for ikhadi"]
}

test "a half-repaired sentence survives looking up the forms, and a visit to another screen" {
  tab = open_with(small_course(arrived, ["ikhadi", "isiguli"]))
  answer(tab, ["lwa"])
  tab.click("Look up the forms")
  expect tab.texts(css("dialog tbody tr:nth-of-type(11) td"))
    == ["11", "u-, ulu-", "long things, ideas", "lu", "alu", "lu", "lwa", "lolu", "olu"]

  click_all(tab, ["Close", "Progress", "Practice"])
  expect tab.value("Possessive form in …kho") == "lwa"
}

fn recalls_due(tab: BrowserTab) -> List<Text> { tab.texts(css(".recalls-due")) }

test "at midnight, recalls fall due and their nouns' classes are hidden" {
  tab = open_after_practice()
  expect recalls_due(tab) == ["Your next recall is on Mar 2, 2027."]
  wait(15h + 1m)
  expect recalls_due(tab) == ["4 recalls are due."]
  expect listed(tab, ".spots.is-wrong_class")[..3]
    == ["ikhadi", "2 mistakes", "0 of 3 passed · due"]
  click_all(tab, ["Tables", "Approve ikhadi", "Progress"])
  expect recalls_due(tab) == ["3 recalls are due."]
  expect listed(tab, ".spots.is-wrong_class")[2] == "0 of 3 passed · waiting for the tables"
  click_all(tab, ["Start over", "Forget it all"])
  expect recalls_due(tab).is_empty()
}

// Ikhadi and the class 7 possessive were each missed once, long ago, and have been learned.
fn open_learned() -> BrowserTab {
  course = small_course(arrived, ["ikhadi", "isiguli"])
  (concords, card) = (course.concords, course.nouns[0])
  right = Answer { link: :possessive, spelling: "sa" }
  var learner = Learner {}
  _ = learner.record.mark_sentence(concords, card, [right], 1)
  _ = learner.record.mark_form(concords, :c7, Answer { ..right, spelling: "x" }, 1)
  learner.record.leave_drill()
  for day in [2, 5, 12] {
    learner.record.mark_class(card, :c5, day, is_recall: true)
    _ = learner.record.mark_form(concords, :c7, right, day, is_recall: true)
  }

  tab = open_with(course)
  tab.store(:local, "learner", json.encode(learner))
  tab.click("Progress")
  tab
}

test "what's learned is folded away, and has no mark, habit or next recall" {
  tab = open_learned()
  expect tab.texts(css(".spots summary")) == ["Learned (1)", "Learned (1)"]
  expect not tab.is_visible("ikhadi") and not tab.is_visible("Class 7 possessive")
  tab.click(css(".spots.is-wrong_class summary"))
  expect tab.is_visible("ikhadi")
    and listed(tab, ".spots.is-wrong_class") == ["ikhadi", "Class 5 · 1 mistake"]
  expect tab.count(css(".forms mark, .habits li, .spots h3, .recalls-due")) == 0
}

test "what's learned comes back with its old counts, once it's missed again" {
  tab = open_learned()
  tab.click("Practice")
  miss(tab, "ikhadi", ["sa", "si"])
  miss(tab, "isiguli", ["si", "si"])
  tab.click("Progress")
  expect tab.texts(css(".spots h3, .spots summary")) == ["Open", "Open"]
  expect listed(tab, ".spots.is-wrong_class") == ["ikhadi", "Class 5 · 2 mistakes", due_tomorrow]
  expect listed(tab, ".habits") == ["Class 7", "2 times, for ikhadi"]
  expect tab.texts(css(".forms mark.is-wrong_form")) == ["sa ×2"]
}
