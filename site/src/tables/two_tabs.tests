// A teacher has an editor open in one tab, and changes the tables in another.
import json
import test_tabs { BrowserTab, css, open_tab }
import ../helpers { arrived, arrived_text, click_all, open_tables, saved_course, small_course }

with test_tabs

fn open_second_tab(steps: [Str]) -> BrowserTab {
  tab = open_tab("/?screen=tables")
  click_all(tab, steps)
  tab
}

test "correcting a noun doesn't bring back the approval that another tab took away" {
  tab = open_tables(["Edit ikhadi"])
  _ = open_second_tab(["Approve ikhadi"])
  tab.type("English meaning", "bank card")
  tab.click("Save")
  expect saved_course(tab)?.noun("ikhadi")?.is_approved == false
}

test "correcting a frame doesn't bring back a sentence that another tab unticked" {
  tab = open_tables(["Frames", "Edit {arrived_text}"])
  _ = open_second_tab(["Edit ikhadi", "Ikhadi lakho lifikile.", "Save"])
  tab.type("In English", "Your [noun] [is/are] here.")
  tab.click("Save")
  expect saved_course(tab)?.frame(arrived_text)?.nouns.has("ikhadi") == false
}

const question = "Save over another tab’s change?"

test "whatever another tab did to a noun, she's asked, and can keep that or save over it" {
  tab = open_tables(["Edit ikhadi"])
  other = open_second_tab(
    each<List<Str>>(
      ["Approve ikhadi"],
      ["Edit ikhadi", "Plural in English", "Save"],
      ["Edit ikhadi", "Delete", "Delete it"],
      ["Frames", "Edit {arrived_text}", "Ikhadi lakho lifikile.", "Save"],
    )
  )

  theirs = saved_course(other)
  tab.type("English meaning", "bank card")
  tab.click("Save")
  expect tab.is_visible(question)
  tab.click("Cancel")
  expect saved_course(tab) == theirs and tab.value("English meaning") == "bank card"
  click_all(tab, ["Save", "Save over it"])
  course = saved_course(tab) else panic("the tables were saved")
  expect course.sentences_in(course.frames[0]).map(sentence => sentence.english()).sorted()
    == ["Your bank card has arrived.", "Your patient has arrived."]

  expect tab.count(css("dialog")) == 0
}

test "she's asked about a frame too, even if her tab didn't hear of the change" {
  tab = open_tables(["Frames", "Edit {arrived_text}"])
  var theirs = small_course(arrived, ["ikhadi", "isiguli"])
  if each(false, true) { theirs.frames.clear() } else { theirs.frames[0].is_approved = false }
  tab.store(:local, "tables", json.encode(theirs), is_heard: each(false, true))
  tab.click("Save")
  expect tab.is_visible(question) and saved_course(tab) == theirs
  tab.click("Save over it")
  expect saved_course(tab) == small_course(arrived, ["ikhadi", "isiguli"])
}

test "a change that comes while she's being asked is asked about again" {
  tab = open_tables(["Edit ikhadi"])
  other = open_second_tab(["Edit ikhadi", "Plural in English", "Save"])
  tab.click("Save")
  other.click("Approve ikhadi")
  tab.click("Save over it")
  expect tab.is_visible(question) and saved_course(tab)?.noun("ikhadi")?.is_approved == false
}

test "she isn't asked about a change to something else, which is kept" {
  tab = open_tables(each<List<Str>>(["Edit isiguli"], ["Frames", "Edit {arrived_text}"]))
  _ = open_second_tab(["Edit ikhadi", "Approved for practice", "Save"])
  tab.click("Save")
  expect tab.count(css("dialog")) == 0 and saved_course(tab)?.noun("ikhadi")?.is_approved == false
}

fn begin_cell(tab: BrowserTab, text: Str, typed: Str) {
  tab.double_click(css("td", text))
  tab.type(css("td input"), typed)
}

test "changing a linking form doesn't undo another tab's change to the same row" {
  tab = open_tables(["Linking forms"])
  begin_cell(tab, "lwa", "lwe")
  other = open_second_tab(["Linking forms"])
  begin_cell(other, "lolu", "lolo")
  other.press("enter")
  tab.press_in(css("td input"), "enter")
  concords = saved_course(tab)?.concords else panic("the tables were saved")
  expect concords.form(:c11, :possessive) == "lwe" and concords.form(:c11, :demonstrative) == "lolo"
}
