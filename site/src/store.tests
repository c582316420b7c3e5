// What the page says when its storage can't be read or written.
import test_tabs { BrowserTab, css, open_blank_tab }
import ./helpers { arrived, arrived_text, click_all, open_at, open_tables }

with test_tabs

fn open_damaged(key: Str, address: Str) -> BrowserTab {
  tab = open_blank_tab()
  tab.store(:local, key, "damaged")
  tab.visit(address)
  tab
}

test "she's told that her progress is gone on the screen that she starts at" {
  tab = open_damaged("learner", "/")
  expect tab.is_visible("Your saved progress couldn’t be read, so it has started again.")
}

test "a noun that couldn't be stored isn't said to be saved" {
  tab = open_at(arrived, ["ikhadi", "isiguli"])
  tab.set_storage_full(true)
  click_all(tab, ["Tables", "Edit ikhadi", "Plural in English", "Save"])
  expect not tab.is_visible("Saved. It’s in 1 sentence.")
}

test "the starter can be restored in place of tables that can't be read" {
  tab = open_damaged("tables", "/?screen=tables")
  expect tab.count(css("main [role=alert]")) == 1 and not tab.is_disabled("Restore the starter")
  click_all(tab, ["Restore the starter", "Replace the tables"])
  expect tab.count(css("main [role=alert]")) == 0
  tab.reload()
  expect tab.count(css("main [role=alert]")) == 0
}

const addresses: List<Str> = ["/", "/?screen=progress", "/?screen=tables"]

test "whatever can't be read is reported on every screen" {
  (key, words) = each(("learner", "saved progress"), ("tables", "saved tables"))
  tab = open_damaged(key, each(addresses))
  expect tab.has_text(css("main [role=alert]"), "{words} couldn’t be read")
}

test "however the tables are changed, a failed save is reported until one works" {
  tab = open_tables()
  tab.set_storage_full(true)
  steps = each<List<Str>>(
    ["Approve ikhadi"],
    ["Edit ikhadi", "Plural in English", "Save"],
    ["Edit ikhadi", "Delete", "Delete it"],
    ["Frames", "Edit {arrived_text}", "Approved for practice", "Save"],
    ["Restore the starter", "Replace the tables"],
  )

  click_all(tab, steps)
  expect tab.count(css(".toast")) == 0
  for screen in ["Practice", "Progress", "Tables"] {
    tab.click(screen)
    expect tab.has_text(
      css("main [role=alert]"),
      "The latest changes to the tables couldn’t be saved",
    )
  }

  tab.set_storage_full(false)
  click_all(tab, ["Edit isiguli", "Save"])
  expect tab.count(css(".toast")) == 1 and tab.count(css("main [role=alert]")) == 0
}
