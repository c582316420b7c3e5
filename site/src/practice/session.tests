// A tab that's frozen doesn't hear what other tabs save.
import json
import test_tabs { BrowserTab, css }
import ../helpers { answer, blocked, click_all, feedback, open_at, small_course }
import ../rules/editing { approve_noun }
import ../rules/rounds { Bead }
import ../store { Learner }

with test_tabs

const words: List<Str> = ["ikhadi", "iphasela", "ucingo"]

// Another tab has got one sentence right, and has no drill.
fn saved_elsewhere() -> Text {
  var learner = Learner {}
  learner.rounds.add(Bead { zulu: "", english: "", outcome: :right })
  json.encode(learner)
}

fn save_unheard(tab: BrowserTab) {
  tab.store(:local, "learner", saved_elsewhere(), is_heard: false)
}

// Only ucingo has other forms than ikhadi and iphasela, so no swap is left without it.
fn withdraw_unheard(tab: BrowserTab) {
  var course = small_course(blocked, words)
  approve_noun(edit course, "ucingo", false)
  tab.store(:local, "tables", json.encode(course), is_heard: false)
}

fn expect_fresh_start(tab: BrowserTab) {
  expect feedback(tab).is_empty() and tab.is_visible("Check") and tab.is_visible("Another sentence")
  expect tab.stored(:local, "learner") == saved_elsewhere()
}

test "a verdict isn't put on another sentence, when the tab finds that it has missed a save" {
  tab = open_at(blocked, words)
  save_unheard(tab)
  answer(tab, each(["wa", "u", "m"], ["x", "y", "z"]))
  expect_fresh_start(tab)
}

test "a drill or a question that has gone meanwhile isn't marked" {
  (forms, steps, last) = each<(List<Str>, List<Str>, Str)>(
    (["x", "y", "z"], [], "Class 1"),
    (["wa", "u", "m"], ["Drill the class of ikhadi"], "ucingo"),
    (["li", "li", "li"], ["Drill the class 5 possessive form"], "Check"),
  )

  tab = open_at(blocked, words)
  answer(tab, forms)
  click_all(tab, steps)
  if last == "Check" { tab.type(css(".chain input"), "wa") }
  save_unheard(tab)
  tab.click(last)
  expect_fresh_start(tab)
}

test "a sentence that was withdrawn meanwhile isn't marked, and no other like it is dealt" {
  tab = open_at(blocked, words)
  withdraw_unheard(tab)
  tab.click(each("Check", "Another sentence"))
  expect tab.is_visible("There’s nothing to practice yet") and tab.is_visible("0 of 10 sentences")
}

test "a withdrawn sentence goes as soon as its tab is shown again" {
  tab = open_at(blocked, words)
  tab.hide()
  withdraw_unheard(tab)
  tab.show()
  expect tab.is_visible("There’s nothing to practice yet")
}

test "a tab that's shown again keeps what was typed, if it has missed nothing" {
  tab = open_at(blocked, words)
  answer(tab, ["la", "li"])
  tab.hide()
  tab.show()
  answer(tab, ["li"])
  expect feedback(tab) == ["Every word agrees", "Ikhadi is in class 5."]
}
