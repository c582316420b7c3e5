// A teacher has an editor open in one tab, and changes the tables in another.
import test_tabs { BrowserTab, css, open_tab }
import ../helpers { arrived, open_with, saved_course, small_course }

with test_tabs

const frame_text = "[noun] [possessive]kho [subject]fikile."

fn open_tables(steps: [Str]) -> BrowserTab {
  tab = open_with(small_course(arrived, ["ikhadi", "isiguli"]))
  tab.click("Tables")
  for step in steps { tab.click(step) }
  tab
}

fn in_other_tab(steps: [Str]) -> BrowserTab {
  tab = open_tab("/?screen=tables")
  for step in steps { tab.click(step) }
  tab
}

test "correcting a noun doesn't bring back the approval that another tab took away" {
  tab = open_tables(["Edit ikhadi"])
  _ = in_other_tab(["Approve ikhadi"])
  tab.type("English meaning", "bank card")
  tab.click("Save")
  expect saved_course(tab)?.noun("ikhadi")?.is_approved == false
}

test "correcting a frame doesn't bring back a sentence that another tab unticked" {
  tab = open_tables(["Frames", "Edit {frame_text}"])
  _ = in_other_tab(["Edit ikhadi", "Ikhadi lakho lifikile.", "Save"])
  tab.type("In English", "Your [noun] [is/are] here.")
  tab.click("Save")
  expect saved_course(tab)?.frame(frame_text)?.nouns.has("ikhadi") == false
}

fn begin_cell(tab: BrowserTab, text: Str, typed: Str) {
  tab.double_click(css("td", text))
  tab.type(css("td input"), typed)
}

test "changing a linking form doesn't undo another tab's change to the same row" {
  tab = open_tables(["Linking forms"])
  begin_cell(tab, "lwa", "lwe")
  other = in_other_tab(["Linking forms"])
  begin_cell(other, "lolu", "lolo")
  other.press("enter")
  tab.press_in(css("td input"), "enter")
  concords = saved_course(tab)?.concords else panic("the tables were saved")
  expect concords.form(:c11, :possessive) == "lwe" and concords.form(:c11, :demonstrative) == "lolo"
}
