import test_tabs { BrowserTab, css, open_tab }
import ../helpers {
  answer, answer_for, arrived, click_all, feedback, open_at, open_tables, open_with, saved_course,
  small_course,
}

with test_tabs

fn rows(tab: BrowserTab) -> List<Text> { tab.texts(css("tbody td:nth-child(-n + 4)")) }

fn fill_in(tab: BrowserTab, word: Str, meaning: Str, class: Str) {
  tab.type("Zulu noun", word)
  tab.type("English meaning", meaning)
  tab.type(css("dialog select"), class)
}

test "a new noun comes up only once it's both approved and paired" {
  tab = open_tables()
  tab.click("Add a noun")
  fill_in(tab, " izimpahla ", "goods", "c10")
  tab.click("Plural in English")
  expect tab.is_visible("Your goods have arrived.")
  tab.click("Save")
  expect tab.is_visible("Saved. It won’t come up until it’s approved.")
  tab.click("Approve izimpahla")
  expect rows(tab)[8..] == ["izimpahla", "goods", "10", "0"]
  click_all(tab, ["Edit izimpahla", "Izimpahla zakho zifikile.", "Save"])
  expect tab.is_visible("Saved. It’s in 1 sentence.")
  tab.reload()
  tab.click("Practice")
  answer_for(tab, "izimpahla", ["za", "zi"])
  expect feedback(tab)[0] == "Every word agrees"
}

test "taking away approval removes the sentence that's showing, in every tab" {
  learner = open_at(arrived, ["ikhadi", "isiguli"])
  teacher = open_tab("/?screen=tables")
  teacher.click("Approve isiguli")
  expect learner.is_visible("There’s nothing to practice yet")
  teacher.click("Practice")
  expect teacher.is_visible("There’s nothing to practice yet")
}

test "saving a noun's form untouched changes nothing, and so doesn't approve it" {
  var course = small_course(arrived, ["amakhadi", "isiguli"])
  course.nouns[0].is_approved = each(false, true)
  course.frames[0].nouns = each<List<Text>>(["isiguli"], ["isiguli", "amakhadi"])
  tab = open_with(course)
  click_all(tab, ["Tables", "Edit amakhadi", "Save"])
  expect tab.count(css("dialog")) == 0 and saved_course(tab) == course
}

test "a noun that loses its approval or its tick in its form leaves practice" {
  tab = open_tables()
  untick = each("Approved for practice", "Ikhadi lakho lifikile.")
  click_all(tab, ["Edit ikhadi", untick, "Save", "Practice"])
  expect tab.is_visible("There’s nothing to practice yet")
}

test "a renamed noun keeps its sentences" {
  tab = open_tables()
  tab.click("Edit ikhadi")
  fill_in(tab, "ikhasi", "page", "c5")
  tab.click("Save")
  expect rows(tab) == ["ikhasi", "page", "5", "1", "isiguli", "patient", "7", "1"]
}

test "a half-filled or repeated noun isn't saved, and the form keeps what was typed" {
  tab = open_tables()
  tab.click("Add a noun")
  tab.type("Zulu noun", "Ikhadi")
  tab.click("Save")
  expect tab.is_visible("Give the noun, its meaning and its class.")
  fill_in(tab, "Ikhadi", "card", "c9")
  tab.click("Save")
  expect tab.is_visible("“Ikhadi” is already in the table.") and tab.value("Zulu noun") == "Ikhadi"
  tab.click("Discard")
  expect rows(tab) == ["ikhadi", "card", "5", "1", "isiguli", "patient", "7", "1"]
}

test "deleting a noun asks first" {
  tab = open_tables()
  click_all(tab, ["Edit ikhadi", "Delete", "Cancel"])
  expect rows(tab).size == 8
  click_all(tab, ["Delete", "Delete it"])
  expect rows(tab) == ["isiguli", "patient", "7", "1"] and tab.count(css("dialog")) == 0
}

test "correcting a noun's class ends its drill, and drops it from the progress lists" {
  tab = open_at(arrived, ["ikhadi", "isiguli"])
  answer(tab, ["ya", "i"])
  click_all(tab, ["Tables", "Edit ikhadi"])
  fill_in(tab, "ikhadi", "card", "c9")
  click_all(tab, ["Save", "Practice"])
  expect tab.is_visible("Another sentence")
  tab.click("Progress")
  expect tab.count(css(".panels li")) == 0
}
