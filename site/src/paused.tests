// While the saved tables can't be read, nothing stands in for them.
import json
import test_tabs { BrowserTab, css, open_tab }
import ./helpers { arrived, open_at, open_tables_file, saved_course, small_course }

with test_tabs

const words: List<Str> = ["ikhadi", "isiguli"]

// Returns the damaged text.
fn damage(tab: BrowserTab, is_heard: Bool = true) -> Text {
  saved = tab.stored(:local, "tables") else panic("the tables were saved")
  damaged = saved.replace(`"c7"`, `"c77"`)
  tab.store(:local, "tables", damaged, is_heard: is_heard)
  damaged
}

fn has_alert(tab: BrowserTab) -> Bool {
  tab.count(css("main [role=alert]"), showing: "The saved tables couldn’t be read") == 1
}

test "a withdrawn noun doesn't come back when the tables are damaged" {
  tab = open_tab("/?screen=tables")
  tab.click("Approve ikhadi")
  damaged = damage(tab)
  tab.visit("/")
  expect has_alert(tab) and tab.count(css(".chain")) == 0
  expect tab.is_visible("Practice is paused") and not tab.is_visible("Look up the forms")
  tab.click("Open the tables")
  expect tab.count(css("table, [role=tab]")) == 0
  expect tab.texts(css("main button")) == ["Open a file", "Restore the starter"]
  tab.click("Progress")
  tab.reload()
  expect has_alert(tab) and tab.stored(:local, "tables") == damaged
}

test "changing an approval doesn't replace damaged tables" {
  tab = open_at(arrived, words)
  tab.click("Tables")
  damaged = damage(tab, is_heard: false)
  tab.click("Approve isiguli")
  expect has_alert(tab) and tab.stored(:local, "tables") == damaged
}

test "a file of the tables that the tab last read brings those back, and not the starter" {
  tab = open_at(arrived, words)
  tab.click("Tables")
  _ = damage(tab)
  open_tables_file(tab, json.encode(small_course(arrived, words)))
  tab.click("Replace the tables")
  expect tab.texts(css("tbody b")) == ["ikhadi", "isiguli"]
  expect saved_course(tab) == small_course(arrived, words)
}
