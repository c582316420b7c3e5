import json
import test_tabs { BrowserTab, css, open_tab }
import ../helpers { answer, answer_rightly, arrived, click_all, open_at, small_course }
import ../rules/classes { Row }
import ../rules/rounds { Bead }
import ../store { Learner }

with test_tabs

test "a round ends after ten sentences and its last drill, with a summary" {
  tab = open_at(arrived, ["ikhadi", "isiguli"])

  // The course has only these two nouns, so they take turns.
  for forms in [["wa", "u"], ["ya", "i"]] {
    answer(tab, forms)
    tab.press("enter")
    tab.click("Leave the drill")
  }

  for _ in 0..7 {
    answer_rightly(tab)
    tab.click("Next")
  }

  expect tab.is_visible("9 of 10 sentences") and tab.count(css(".string .hollow")) == 1
  answer(tab, ["si", "si"])
  tab.click("Drill the class 7 possessive form")
  tab.click("Leave the drill")
  tab.reload()
  expect tab.texts(css(".tally dt, .tally dd"))
    == ["Right", "7", "Wrong class", "2", "Wrong form", "1"]

  expect tab.texts(css(".sentences .is-wrong_class [lang]"))
    == ["Ikhadi lakho lifikile.", "Isiguli sakho sifikile."]

  expect tab.count(css(".string .is-right")) == 7 and tab.count(css(".sentences li")) == 10
  expect tab.is_visible("Your next recall is on Mar 2, 2027.")
  tab.click("Start the next round")
  expect tab.is_visible("0 of 10 sentences") and tab.is_visible("Check")
}

test "a skipped sentence, an unsettled one and a drill's own add no beads" {
  tab = open_at(arrived, ["ikhadi", "isiguli"])
  tab.click("Another sentence")
  answer(tab, ["x", "y"])
  expect tab.is_visible("0 of 10 sentences")
  tab.double_click("Class 1")
  expect tab.is_visible("1 of 10 sentences")
  click_all(tab, ["Drill the class of isiguli", "Class 7", "Next"])
  answer_rightly(tab)
  expect tab.is_visible("2 of 3 in a row") and tab.is_visible("1 of 10 sentences")
}

test "a settled sentence adds one bead, which has the new noun" {
  tab = open_at(arrived, ["ikhadi", "isiguli"])
  answer(tab, ["x", "y"])
  tab.click("Class 5")
  learner = json.decode<Learner>(tab.stored(:local, "learner") else "")
  expect learner.rounds.beads == [
    Bead {
      zulu: "Ikhadi lakho lifikile.",
      english: "Your card has arrived.",
      outcome: :wrong_form,
    },
  ]
}

test "two tabs add to one round, and join the same drill" {
  first = open_at(arrived, ["ikhadi", "isiguli"])
  second = open_tab("/")
  answer_rightly(second)
  answer(first, ["wa", "u"])
  expect first.is_visible("2 of 10 sentences") and second.is_visible("2 of 10 sentences")
  expect first.is_visible("One mistake, about the noun") and second.is_visible("0 of 3 in a row")
}

test "a double click on Check doesn't hand in the sentence twice" {
  tab = open_at(arrived, ["ikhadi", "isiguli"])
  tab.double_click("Check")
  tab.click("Progress")
  expect tab.texts(css(".totals dd")) == ["1", "0", "1", "0"]
}

// Ikhadi and isiguli have five sentences each.
fn open_summary() -> BrowserTab {
  tab = open_at(arrived, ["ikhadi", "isiguli"])
  for _ in 0..10 {
    answer_rightly(tab)
    tab.click("Next")
  }

  tab
}

test "the summary doesn't hold up a sentence whose noun has lost its approval" {
  tab = open_summary()
  click_all(tab, ["Tables", "Approve ikhadi", "Practice"])
  expect tab.texts(css(".sentences [lang]")) == List.filled(5, Text("Isiguli sakho sifikile."))
}

test "after any change to the tables, the summary shows just the sentences that they still make" {
  var course = small_course(arrived, ["ikhadi", "isiguli"])
  var still_made: List<Text> = ["Isiguli sakho sifikile."]
  match each("nothing", "noun", "class", "meaning", "tick", "form", "deleted", "frame") {
    "nothing" => still_made.insert(0, "Ikhadi lakho lifikile.")
    "noun" => course.nouns[0].is_approved = false
    "class" => course.nouns[0].class = :c9
    "meaning" => course.nouns[0].meaning = "ticket"
    "tick" => course.frames[0].nouns = ["isiguli"]
    "form" =>
      course.concords = course.concords.with_row(Row { ..course.concords.row(:c5), subject: "le" })
    "deleted" => _ = course.nouns.remove(0)
    else => {
      course.frames[0].is_approved = false
      still_made.clear()
    }
  }

  tab = open_summary()
  tab.store(:local, "tables", json.encode(course))
  expect tab.texts(css(".sentences [lang]")) == List.filled(5, still_made).flat_map(pair => pair)
  expect tab.count(css(".sentences li.is-right")) == 10 and tab.texts(css(".tally dd"))[0] == "10"
}
