// What a tab does with changes that it couldn't save.
import test_tabs { BrowserTab, css, open_blank_tab, open_tab }
import ./helpers { answer, click_all, five_nouns, march_1, open_with, open_with_record, skip_to }
import ./rules/record { Record }

with test_tabs

const answers_unsaved = "Your latest answers couldn’t be saved"
const answers_dropped = "unsaved answers were dropped"
const tables_unsaved = "The latest changes to the tables couldn’t be saved"
const tables_dropped = "unsaved changes to the tables were dropped"

const screens: List<Str> = ["Progress", "Tables", "Practice"]
const keys: List<Str> = ["tables", "learner"]

// What its alerts say, in the order of the four above.
fn alerts(tab: BrowserTab) -> List<Str> {
  known: List<Str> = [answers_unsaved, answers_dropped, tables_unsaved, tables_dropped]
  shown = tab.texts(css("[role=alert]"))
  found = known.filter(words => shown.any(text => text.contains(words)))
  expect found.size == shown.size
  found
}

fn copy_storage(from: BrowserTab, to: BrowserTab, is_heard: Bool) {
  for key in keys {
    text = from.stored(:local, key)
    if text != to.stored(:local, key) { to.store(:local, key, text, is_heard: is_heard) }
  }
}

// Tabs of one browser always hear each other, so a save that isn't heard is made in another.
fn in_other_tab(tab: BrowserTab, is_heard: Bool, steps: fn(BrowserTab)) {
  other = if is_heard { open_blank_tab() } else { open_blank_tab(browser: "other") }
  copy_storage(tab, other, true)
  other.visit("/")
  steps(other)
  copy_storage(other, tab, false)
  other.close()
}

fn answer_for(tab: BrowserTab, word: Str, forms: [Str]) {
  skip_to(tab, word)
  answer(tab, forms)
  tab.press("enter")
}

fn open_with_unsaved_answer() -> BrowserTab {
  tab = open_with(five_nouns())
  tab.set_storage_full(true)
  skip_to(tab, "ikhadi")
  answer(tab, ["la", "li"])
  for screen in screens {
    tab.click(screen)
    expect alerts(tab) == [answers_unsaved] and tab.count(css("[role=alert] button")) == 0
  }

  tab.set_storage_full(false)
  tab
}

fn miss_three_nouns(tab: BrowserTab, expected_alerts: List<Str>) {
  for word in ["isicelo", "isiguli", "ucingo"] {
    answer_for(tab, word, ["la", "li"])
    expect alerts(tab) == expected_alerts
    tab.click("Leave the drill")
  }

  tab.reload()
  tab.click("Progress")
  expect tab.texts(css(".spots b")).sorted() == ["isicelo", "isiguli", "ucingo"]
}

test "unsaved answers are dropped once another tab saves, and later ones are saved" {
  tab = open_with_unsaved_answer()
  is_heard = each(true, false)
  in_other_tab(tab, is_heard, other => {
    for _ in 0..2 { answer_for(other, "ikhadi", ["la", "li"]) }
  })

  if not is_heard {
    click_all(tab, each<List<Str>>(["Next"], ["Progress", "Practice"]))
  }

  expect alerts(tab) == [answers_dropped] and tab.is_visible("2 of 10 sentences")
  miss_three_nouns(tab, [answers_dropped])
  expect tab.texts(css(".totals dd")) == ["5", "2", "3", "0"]
}

test "unsaved answers are saved with the next, if another tab has saved none" {
  tab = open_with_unsaved_answer()
  in_other_tab(tab, true, other => other.click("Another sentence"))
  tab.click("Next")
  expect alerts(tab) == [answers_unsaved]
  miss_three_nouns(tab, [])
  expect tab.texts(css(".totals dd")) == ["4", "1", "3", "0"]
}

test "a tab that couldn't save doesn't pass a recall that another has missed" {
  card = five_nouns().nouns[0]
  var record = Record()
  record.mark_class(five_nouns().nouns[2], :c5, march_1 - 5)
  record.mark_class(card, :c7, march_1 - 11)
  for day in [march_1 - 10, march_1 - 7] { record.recall_class(card, :c5, day) }
  record.leave_drill()

  tab = open_with_record(five_nouns(), record)
  tab.set_storage_full(true)
  answer(tab, ["sa", "si"])
  tab.set_storage_full(false)
  is_heard = each(true, false)
  in_other_tab(tab, is_heard, other => {
    answer_for(other, "isicelo", ["sa", "si"])
    expect other.is_visible("Recall 3 of 3: the class of ikhadi")
    answer(other, ["sa", "si"])
  })

  if not is_heard { tab.click("Next") }
  expect tab.count(css(".recall-bar")) == 0 and alerts(tab) == [answers_dropped]
  tab.click("Leave the drill")
  expect tab.count(css(".recall-bar")) == 0
  tab.click("Progress")
  expect tab.texts(css(".spots li div", showing: "ikhadi"))
    == ["ikhadi Class 5 · 2 mistakes 0 of 3 passed · next on Mar 2, 2027"]
}

fn withdrawn(tab: BrowserTab) -> List<Text> {
  five_nouns().nouns
    .map(noun => Text(noun.word))
    .filter(word => not tab.is_checked("Approve {word}"))
}

test "unsaved tables are dropped once another tab saves, and later changes are saved" {
  set_time_limit(120s)
  tab = open_with(five_nouns())
  tab.set_storage_full(true)
  click_all(tab, ["Tables", "Approve ucingo"])
  expect alerts(tab) == [tables_unsaved] and withdrawn(tab) == ["ucingo"]
  tab.set_storage_full(false)
  is_heard = each(true, false)
  in_other_tab(tab, is_heard, other => click_all(other, ["Tables", "Approve ikhadi"]))

  if not is_heard { tab.click("Tables") }
  expect alerts(tab) == [tables_dropped] and withdrawn(tab) == ["ikhadi"]
  tab.click("Practice")
  for _ in 0..20 {
    expect not tab.texts(css(".swap b")).has("ikhadi")
    tab.click("Another sentence")
  }

  other = open_tab("/?screen=tables")
  click_all(tab, ["Tables", "Approve isiguli"])
  expect withdrawn(other) == ["ikhadi", "isiguli"] and alerts(tab) == [tables_dropped]
  tab.click("Dismiss")
  expect alerts(tab).is_empty()
}
