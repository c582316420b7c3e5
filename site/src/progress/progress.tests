import test_tabs { BrowserTab, css, open_tab }
import ../helpers { answer, arrived, open_with, skip_to, small_course }
import ../rules/classes { Row }

with test_tabs

fn try_sentence(tab: BrowserTab, word: Str, forms: [Str]) {
  skip_to(tab, word)
  answer(tab, forms)
  tab.press("enter")
  if tab.is_visible("Leave the drill") { tab.click("Leave the drill") }
}

fn open_after_practice() -> BrowserTab {
  tab = open_with(small_course(arrived, ["ikhadi", "isiguli", "imali"]))
  try_sentence(tab, "imali", ["la", "li"])
  try_sentence(tab, "isiguli", ["wa", "u"])
  try_sentence(tab, "ikhadi", ["wa", "u"])
  try_sentence(tab, "ikhadi", ["wa", "u"])
  try_sentence(tab, "isiguli", ["si", "si"])
  try_sentence(tab, "imali", ["ya", "i"])
  try_sentence(tab, "ikhadi", ["la", "li"])
  tab.click("Progress")
  tab
}

fn listed(tab: BrowserTab, panel: Str) -> List<Text> { tab.texts(css("{panel} li div > *")) }

test "with nothing done, each list says what would go there" {
  tab = open_tab("/?screen=progress")
  expect tab.texts(css(".totals dd")) == ["0", "0", "0", "0"]
  expect tab.count(css(".panels p")) == 3 and tab.count(css(".panels li")) == 0
}

test "mistakes are listed under nouns or forms, and shared forms aren't given to one class" {
  tab = open_after_practice()
  expect tab.texts(css(".totals dd")) == ["7", "2", "4", "1"]
  expect listed(tab, ".spots.is-wrong_class") == [
    "ikhadi",
    "Class 5 · 2 mistakes",
    "imali",
    "Class 9 · 1 mistake",
    "isiguli",
    "Class 7 · 1 mistake",
  ]

  expect listed(tab, ".spots.is-wrong_form") == ["Class 7 possessive", "1 mistake"]
  expect listed(tab, ".habits")
    == ["Class 1 or 3", "3 times, for isiguli, ikhadi", "Class 5", "1 time, for imali"]

  expect tab.texts(css(".forms mark")) == ["sa ×1"]
}

test "a weakness can be drilled from the list, and is then shown as mended" {
  tab = open_after_practice()
  for step in ["Drill the class of ikhadi", "Class 5", "Next"] { tab.click(step) }
  answer(tab, ["la", "li"])
  for step in ["Next", "Class 5", "Progress"] { tab.click(step) }
  expect listed(tab, ".spots.is-wrong_class")[4..] == ["ikhadi", "Class 5 · 2 mistakes, now mended"]
}

test "a form's mark counts its misses, and turns green once it's mended" {
  tab = open_after_practice()
  tab.click("Drill the class 7 possessive form")
  for form in ["si", "sa", "sa", "sa"] {
    answer(tab, [form])
    tab.press("enter")
  }

  tab.click("Progress")
  expect tab.texts(css(".forms mark.is-right")) == ["sa ×2"]
  expect tab.texts(css(".totals dd")) == ["7", "2", "4", "1"]
}

test "starting over asks first, and keeps the tables" {
  tab = open_after_practice()
  tables = tab.stored(:local, "tables")
  for step in ["Start over", "Cancel"] { tab.click(step) }
  expect tab.texts(css(".totals dd"))[0] == "7"
  for step in ["Start over", "Forget it all"] { tab.click(step) }
  expect tab.texts(css(".totals dd"))[0] == "0" and tab.count(css(".panels li")) == 0
  expect tab.stored(:local, "tables") == tables
}

test "starting over ends the drill that was showing" {
  tab = open_after_practice()
  tab.click("Drill the class of ikhadi")
  for step in ["Progress", "Start over", "Forget it all", "Practice"] { tab.click(step) }
  expect tab.count(css(".drill-bar")) == 0 and tab.is_visible("Another sentence")
}

test "a noun that has lost its approval is still listed, but can't be drilled" {
  tab = open_after_practice()
  for step in ["Tables", "Approve ikhadi", "Progress"] { tab.click(step) }
  expect listed(tab, ".spots.is-wrong_class")[0] == "ikhadi"
  expect tab.is_visible("Drill the class of imali")
    and not tab.is_visible("Drill the class of ikhadi")
}

test "a habit that three classes share names all three" {
  var course = small_course(arrived, ["ikhadi", "isiguli"])
  shared = Row { ..course.concords.row(:c11), possessive: "lwa/wa", subject: "lu/u" }
  course.concords = course.concords.with_row(shared)
  tab = open_with(course)
  try_sentence(tab, "ikhadi", ["wa", "u"])
  tab.click("Progress")
  expect listed(tab, ".habits") == ["Class 1, 3 or 11", "1 time, for ikhadi"]
}

test "a half-repaired sentence survives looking up the forms, and a visit to another screen" {
  tab = open_with(small_course(arrived, ["ikhadi", "isiguli"]))
  answer(tab, ["lwa"])
  tab.click("Look up the forms")
  expect tab.texts(css("dialog tbody tr:nth-of-type(11) td"))
    == ["11", "u-, ulu-", "long things, ideas", "lu", "alu", "lu", "lwa", "lolu", "olu"]

  for step in ["Close", "Progress", "Practice"] { tab.click(step) }
  expect tab.value("Possessive form in …kho") == "lwa"
}
