import test_tabs { BrowserTab, css }
import ../helpers { arrived_text, open_tables }

with test_tabs

test "Escape and Back don't throw away a frame that she's writing" {
  tab = open_tables(["Frames", "Add a frame"])
  tab.type("In Zulu", "Ngiya[object]bona [noun] [demonstrative].")
  if each(false, true) { tab.back() } else { tab.press("escape") }
  expect tab.count(css("form.editor")) == 1
}

const edit_frame: List<Str> = ["Frames", "Edit {arrived_text}"]

// Opens a form, and changes just one of its controls.
fn open_changed_form() -> BrowserTab {
  (steps, control, typed) = each<(List<Str>, Str, Str?)>(
    (["Add a noun"], "Zulu noun", "inja"),
    (["Edit ikhadi"], "Zulu noun", "ikhasi"),
    (["Edit ikhadi"], "English meaning", ""),
    (["Edit ikhadi"], css("dialog select"), "c9"),
    (["Edit ikhadi"], "Plural in English", none),
    (["Edit ikhadi"], "Approved for practice", none),
    (["Edit ikhadi"], "Ikhadi lakho lifikile.", none),
    (["Frames", "Add a frame"], "In English", "It came."),
    (edit_frame, "In Zulu", "[noun]"),
    (edit_frame, "In English", "It came."),
    (edit_frame, "Approved for practice", none),
    (edit_frame, "Ikhadi lakho lifikile.", none),
  )

  tab = open_tables(steps)
  if typed is some(text) { tab.type(control, text) } else { tab.click(control) }
  tab
}

test "whatever she has changed, Escape asks before it's discarded" {
  tab = open_changed_form()
  (screen, tables) = (tab.screen(), tab.stored(:local, "tables"))
  tab.press("escape")
  tab.click("Keep editing")
  expect tab.screen() == screen
  tab.press("escape")
  tab.click("Discard them")
  expect tab.count(css("dialog")) == 0 and tab.stored(:local, "tables") == tables
}

test "whatever she has changed, the browser asks before Back or a reload" {
  tab = open_changed_form()
  screen = tab.screen()
  tab.back()
  expect tab.screen() == screen
  tab.reload()
  expect tab.browser_messages() == ["Leave without saving?", "Leave site?"]
}

test "a form that's untouched is left without a question" {
  tab = open_tables(
    each<List<Str>>(["Add a noun"], ["Edit ikhadi"], ["Frames", "Add a frame"], edit_frame)
  )
  if each(false, true) { tab.back() } else { tab.press("escape") }
  expect tab.count(css("dialog")) == 0 and tab.browser_messages().is_empty()
}

test "once a form is saved or discarded, nothing more is asked" {
  tab = open_tables(["Edit ikhadi", "Plural in English", each("Save", "Discard")])
  tab.reload()
  expect tab.browser_messages().is_empty()
}
