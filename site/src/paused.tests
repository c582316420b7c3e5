// While the saved tables can't be read, nothing stands in for them.
import json
import test_tabs { BrowserTab, css, open_tab }
import ./helpers {
  answer, arrived, arrived_text, click_all, come_back_on, open_at, open_tables_file, open_with,
  saved_course, small_course,
}
import ./rules/course { Course }
import ./rules/starter_course { starter_course }

with test_tabs

const words: List<Str> = ["ikhadi", "isiguli"]

// Returns the damaged text.
fn damage(tab: BrowserTab, is_heard: Bool = true) -> Text {
  saved = tab.stored(:local, "tables") else panic("the tables were saved")
  damaged = saved.replace(`"c7"`, `"c77"`)
  tab.store(:local, "tables", damaged, is_heard: is_heard)
  damaged
}

fn has_alert(tab: BrowserTab) -> Bool {
  tab.count(css("main [role=alert]"), showing: "The saved tables couldn’t be read") == 1
}

test "a withdrawn noun doesn't come back when the tables are damaged" {
  tab = open_tab("/?screen=tables")
  tab.click("Approve ikhadi")
  damaged = damage(tab)
  tab.visit("/")
  expect has_alert(tab) and tab.count(css(".chain")) == 0
  expect tab.is_visible("Practice is paused") and not tab.is_visible("Look up the forms")
  tab.click("Open the tables")
  expect tab.count(css("table, [role=tab]")) == 0
  expect tab.texts(css("main button")) == ["Open a file", "Restore the starter"]
  tab.click("Progress")
  tab.reload()
  expect has_alert(tab) and tab.stored(:local, "tables") == damaged
}

test "changing an approval doesn't replace damaged tables" {
  tab = open_at(arrived, words)
  tab.click("Tables")
  damaged = damage(tab, is_heard: false)
  tab.click("Approve isiguli")
  expect has_alert(tab) and tab.stored(:local, "tables") == damaged
}

test "a file of the tables that the tab last read brings those back, and not the starter" {
  tab = open_at(arrived, words)
  tab.click("Tables")
  _ = damage(tab)
  open_tables_file(tab, json.encode(small_course(arrived, words)))
  tab.click("Replace the tables")
  expect tab.texts(css("tbody b")) == ["ikhadi", "isiguli"]
  expect saved_course(tab) == small_course(arrived, words)
}

test "her mistakes and her drill are kept, and go on once the file is opened" {
  tab = open_at(arrived, words)
  answer(tab, ["sa", "si"])
  click_all(tab, ["Drill the class of ikhadi", "Class 5", "Tables", "Save to a file", "Progress"])
  file = copy tab.downloads()[0].body
  _ = damage(tab)
  tab.reload()
  expect tab.texts(css(".totals dd")) == ["1", "0", "1", "0"]
  expect tab.count(css("main button, main li, main table")) == 0
  expect tab.is_visible("Your lists, the chart and the drills will be back with the tables.")
  tab.click("Tables")
  open_tables_file(tab, file)
  click_all(tab, ["Replace the tables", "Practice"])
  expect not has_alert(tab)
  expect tab.is_visible("Drilling the class of ikhadi") and tab.is_visible("1 of 3 in a row")
  tab.click("Progress")
  expect tab.texts(css(".spots li div > *"))
    == ["ikhadi", "Class 5 · 1 mistake", "0 of 3 passed · next on Mar 2, 2027"]
}

test "damaged tables outlast a bad file and a declined question, and go when she confirms" {
  tab = open_in(:nouns)
  damaged = damage(tab)
  tab.reload()
  open_tables_file(tab, "hello")
  click_all(tab, ["Restore the starter", "Cancel"])
  open_tables_file(tab, json.encode(small_course(arrived, words)))
  tab.click("Cancel")
  expect has_alert(tab) and tab.stored(:local, "tables") == damaged
  tab.click("Restore the starter")
  expect tab.has_text(css("dialog"), "They have 32 nouns and 14 frames")
  tab.click("Replace the tables")
  expect tab.is_disabled("Restore the starter") and tab.stored(:local, "tables.unread") == damaged
  tab.click("Practice")
  expect tab.is_visible("Check")
  tab.reload()
  expect tab.is_visible("Check") and not has_alert(tab)
}

test "a round's sentences are hidden while the tables are damaged, and come back with them" {
  tab = open_with(starter_course())
  finish_round(tab)
  sentences = tab.texts(css(".sentences [lang]"))
  _ = damage(tab)
  tab.reload()
  expect sentences.size == 10 and not sentences.any(sentence => tab.screen().contains(sentence))
  click_all(tab, ["Tables", "Restore the starter", "Replace the tables", "Practice"])
  expect tab.texts(css(".sentences [lang]")) == sentences
}

test "a browser with nothing saved practices the starter, until unreadable text turns up" {
  tab = open_tab("/")
  expect tab.count(css(".chain")) == 1 and tab.count(css("main [role=alert]")) == 0
  text = each("", "null", "damaged")
  tab.store(:local, "tables", text, is_heard: false)
  tab.click("Check")
  expect_paused(tab)
  expect tab.stored(:local, "learner") is none and tab.stored(:local, "tables") == text
}

test "a typed answer and a changed form, in two tabs, are neither counted nor saved" {
  agent = open_in(:sentence)
  agent.type(css("input:focus"), "li")
  teacher = open_tab("/?screen=tables")
  teacher.click("Edit ikhadi")
  teacher.type("English meaning", "bank card")
  damaged = damage(each(agent, teacher), is_heard: each(true, false))
  for tab in [agent, teacher] {
    tab.press("enter")
    expect_paused(tab)
  }

  expect agent.stored(:local, "learner") is none and agent.stored(:local, "tables") == damaged
  open_tables_file(teacher, json.encode(small_course(arrived, words)))
  teacher.click("Replace the tables")
  expect teacher.count(css("dialog")) == 0 and saved_course(teacher) == small_course(arrived, words)
  expect agent.is_visible("Check") and agent.is_visible("0 of 10 sentences")
}

test "a key that saves nothing still shows a tab the damage that it missed" {
  (situation, key) = each((Situation.sentence, "tab"), (Situation.noun_form, "escape"))
  tab = open_in(situation)
  _ = damage(tab, is_heard: false)
  tab.press(key)
  expect_paused(tab)
}

test "a linking form that was being typed isn't saved over damaged tables" {
  tab = open_in(:nouns)
  tab.click("Linking forms")
  tab.double_click(css("td", "lwa"))
  tab.type(css("td input"), "lwe")
  damaged = damage(tab, is_heard: each(true, false))
  tab.press("enter")
  expect_paused(tab)
  expect tab.stored(:local, "tables") == damaged
}

test "a file that can't be stored leaves practice paused, but the starter needs no room" {
  tab = open_in(:nouns)
  damaged = damage(tab)
  tab.set_storage_full(true)
  open_tables_file(tab, json.encode(small_course(arrived, ["imali", "ucingo"])))
  tab.click("Replace the tables")
  expect tab.has_text(css(".toast"), "Those tables couldn’t be saved in this browser")
  expect has_alert(tab) and tab.count(css("main [role=alert]")) == 1
  expect tab.stored(:local, "tables") == damaged and tab.count(css("table")) == 0
  click_all(tab, ["Restore the starter", "Replace the tables"])
  expect tab.is_disabled("Restore the starter") and tab.count(css("main [role=alert]")) == 0
}

// Each thing that a tab can be in the middle of.
type Situation =
  | sentence
  | verdict
  | class_question
  | noun_drill
  | form_drill
  | recall
  | lookup
  | summary
  | progress
  | asked_to_start_over
  | nouns
  | noun_form
  | asked_to_discard
  | asked_to_delete_noun
  | asked_to_save_over
  | frames
  | frame_form
  | asked_to_delete_frame
  | failed_save

fn open_in(situation: Situation) -> BrowserTab {
  tab = open_at(arrived, words)
  match situation {
    :sentence => answer(tab, ["la"])
    :class_question => answer(tab, ["x", "y"])
    :verdict | :noun_drill | :recall | :progress | :asked_to_start_over => answer(tab, ["sa", "si"])
    :form_drill => answer(tab, ["li", "li"])
    :lookup => tab.click("Look up the forms")
    :summary => finish_round(tab)
    :nouns | :failed_save => tab.click("Tables")
    :noun_form | :asked_to_discard | :asked_to_delete_noun | :asked_to_save_over =>
      click_all(tab, ["Tables", "Edit ikhadi", "Plural in English"])
    :frames => click_all(tab, ["Tables", "Frames"])
    :frame_form | :asked_to_delete_frame =>
      click_all(tab, ["Tables", "Frames", "Edit {arrived_text}"])
  }

  match situation {
    :noun_drill | :form_drill => tab.press("enter")
    :recall => {
      click_all(tab, ["Drill the class of ikhadi", "Leave the drill"])
      come_back_on(tab, 2)
      answer(tab, ["la"])
    }
    :progress => tab.click("Progress")
    :asked_to_start_over => click_all(tab, ["Progress", "Start over"])
    :asked_to_discard => tab.press("escape")
    :asked_to_delete_noun | :asked_to_delete_frame => tab.click("Delete")
    :asked_to_save_over => {
      tab.store(:local, "tables", json.encode(small_course(arrived, ["isiguli"])))
      tab.click("Save")
    }
    :failed_save => {
      tab.set_storage_full(true)
      click_all(tab, ["Edit ikhadi", "Plural in English", "Save", "Practice"])
      tab.set_storage_full(false)
    }
    else => {}
  }

  if situation is :form_drill { tab.type(css(".chain input"), "la") }
  tab
}

// Hands in ten sentences unrepaired.
fn finish_round(tab: BrowserTab) {
  for _ in 0..10 {
    click_all(tab, ["Check", css(".feedback .primary"), "Leave the drill"])
  }
}

// What she could press, short of the two ways out. The buttons that have text are read off the
// screen, so one that's added later is tried too.
fn controls(tab: BrowserTab) -> List<Text> {
  scopes: List<Str> = ["dialog:not(.wide-dialog)", "dialog", "main"]
  scope = scopes.first_where(scope => tab.count(css(scope)) > 0) else panic("there's a main")
  ways_out: List<Str> = ["Open a file", "Restore the starter"]

  // A column's heading can have the same text as its filter.
  selectors: List<Text> = ["{scope} th button", "{scope} button:not(th *)"]
  buttons = selectors.flat_map(
    selector => tab.texts(css(selector))
      .filter(text => not text.is_empty() and not ways_out.has(text))
      .map(text => css(selector, text))
  )

  if scope != "main" { return buttons }
  others: List<Text> = ["Progress", "Approve ikhadi", "Edit ikhadi", "Approve {arrived_text}"]
  buttons + others.filter(label => tab.count(label) == 1)
}

// All the Zulu on the page is marked as such.
fn expect_paused(tab: BrowserTab) {
  expect has_alert(tab)
  expect tab.count(css("[lang=zu], table, dialog, .toast")) == 0 and tab.downloads().is_empty()
}

test "whatever an open tab was doing, and whatever is pressed, it pauses and saves nothing" {
  set_time_limit(5m)
  tab = open_in(each(Situation.all))
  (learner, is_heard) = (tab.stored(:local, "learner"), each(true, false))
  damaged = damage(tab, is_heard: is_heard)
  if not is_heard { tab.click(each(controls(tab))) }
  expect_paused(tab)
  for screen in ["Tables", "Progress", "Practice"] {
    tab.click(screen)
    expect_paused(tab)
    expect tab.count(css("main button")) == if screen == "Tables" { 2 } else { 0 }
  }

  expect tab.stored(:local, "tables") == damaged and tab.stored(:local, "learner") == learner
}

test "either way out gives every tab just the tables that were chosen" {
  set_time_limit(5m)
  tab = open_in(each(Situation.nouns, :failed_save))
  other = open_tab("/?screen=tables")
  _ = damage(tab, is_heard: each(true, false))
  if each(false, true) { tab.reload() }
  if not tab.is_visible("Open a file") { tab.click("Tables") }
  file = each<Course?>(
    none,
    starter_course(),
    small_course(arrived, words),
    small_course(arrived, ["imali", "ucingo"]),
  )

  match file {
    some(course) => open_tables_file(tab, json.encode(course))
    none => tab.click("Restore the starter")
  }

  tab.click("Replace the tables")
  for shown in [tab, other, open_tab("/?screen=tables")] {
    shown.click("Save to a file")
    saved = shown.downloads().last() else panic("a file was saved")
    expect json.decode<Course>(saved.body.utf8_lossy()) == (file else starter_course())
    expect shown.count(css("main [role=alert]")) == 0
  }
}
