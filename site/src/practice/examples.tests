// The example that follows "One mistake, about the noun".
import json
import test_tabs { BrowserTab, css, open_tab, wait }
import ../helpers {
  answer, answer_for, arrived, click_all, come_back_on, feedback, five_nouns, open_at, open_with,
}
import ../rules/course { Course }
import ../rules/editing { approve_noun }

with test_tabs

const card = "Compare class 5: Ikhadi lakho lifikile. Your card has arrived."
const parcel = "Compare class 5: Iphasela lakho lifikile. Your parcel has arrived."
const request = "Compare class 7: Isicelo sakho sifikile. Your request has arrived."
const patient = "Compare class 7: Isiguli sakho sifikile. Your patient has arrived."
const phone = "Compare class 11: Ucingo lwakho lufikile. Your phone has arrived."

fn examples(tab: BrowserTab) -> List<Text> { tab.texts(css(".example")) }

fn open_answered(forms: [Str], course: Course = five_nouns()) -> BrowserTab {
  tab = open_with(course)
  answer_for(tab, "ikhadi", forms)
  tab
}

// The examples that she sees after this mistake about a noun. She then leaves its drill.
fn examples_after(tab: BrowserTab, word: Str, forms: [Str]) -> List<Text> {
  answer_for(tab, word, forms)
  expect feedback(tab)[0] == "One mistake, about the noun"
  seen = examples(tab)
  click_all(tab, ["Drill the class of {word}", "Leave the drill"])
  seen
}

test "a wrong class brings a noun of that class, until the next exercise" {
  tab = open_answered(["sa", "si"])
  expect feedback(tab) == [
    "One mistake, about the noun",
    "Your words all follow class 7 (things, languages). Ikhadi is in class 5.",
  ]

  expect examples(tab) == [request]
  expect tab.texts(css(".example [lang=zu] b")) == ["Isicelo", "sa", "si"]
  tab.click("Progress")
  expect tab.texts(css(".spots li div > *"))
    == ["ikhadi", "Class 5 · 1 mistake", "0 of 3 passed · next on Mar 2, 2027"]
  expect tab.texts(css(".habits li div > *")) == ["Class 7", "1 time, for ikhadi"]
  click_all(tab, ["Practice", "Drill the class of ikhadi"])
  expect tab.is_visible("0 of 3 in a row") and examples(tab).is_empty()
}

test "it's a noun that she has never missed, or else the earliest, and never one that's due" {
  tab = open_with(five_nouns())
  expect examples_after(tab, "isicelo", ["la", "li"]) == [card]
  expect examples_after(tab, "ikhadi", ["sa", "si"]) == [patient]
  expect examples_after(tab, "isiguli", ["la", "li"]) == [parcel]
  expect examples_after(tab, "ikhadi", ["sa", "si"]) == [request]

  come_back_on(tab, 2)
  tab.click("Later")
  expect examples_after(tab, "iphasela", ["sa", "si"]).is_empty()
  expect examples_after(tab, "ucingo", ["la", "li"]) == [parcel]
}

test "there's none while she's asked for the class, and then one only if she names another" {
  (named, expected) = each<(Str, List<Text>)>(("Class 11", [phone]), ("Class 5", []))
  tab = open_answered(["x", "y"])
  expect tab.is_visible("Which class is ikhadi in?") and examples(tab).is_empty()
  tab.click(named)
  expect examples(tab) == expected
}

test "a wrong form or a right sentence has none" {
  (subject, headline) = each(("lu", "Right class, one wrong form"), ("li", "Every word agrees"))
  tab = open_answered(["la", subject])
  expect feedback(tab)[0] == headline and examples(tab).is_empty()
}

test "a drill's sentence and a recall's have one, and a wrong classmate doesn't" {
  tab = open_answered(["sa", "si"])
  tab.click("Drill the class of ikhadi")
  tab.click(if tab.is_visible("isicelo") { "isicelo" } else { "isiguli" })
  expect feedback(tab)[0] == "Not that class" and examples(tab).is_empty()
  click_all(tab, ["Next", "iphasela", "Next"])
  answer(tab, ["lwa", "lu"])
  expect examples(tab) == [phone]
  tab.click("Leave the drill")
  expect examples(tab).is_empty()

  come_back_on(tab, 2)
  expect tab.is_visible("Recall 1 of 3: the class of ikhadi")
  answer(tab, ["sa", "si"])
  expect examples(tab) == [request]
}

test "shared forms bring an example for each of their classes" {
  tab = open_at(arrived, ["ikhadi", "umphathi", "umyalezo"])
  answer(tab, ["wa", "u"])
  expect examples(tab) == [
    "Compare class 1: Umphathi wakho ufikile. Your manager has arrived.",
    "Compare class 3: Umyalezo wakho ufikile. Your message has arrived.",
  ]
}

test "shared forms bring none if the tables have a noun for just one of their classes" {
  tab = open_at(arrived, ["ikhadi", "umphathi"])
  answer(tab, ["wa", "u"])
  expect feedback(tab)[0] == "One mistake, about the noun" and examples(tab).is_empty()
}

test "a recall's question after shared forms has none, and nor has the wrong answer to it" {
  tab = open_at(arrived, ["umphathi", "umyalezo", "isicelo"])
  expect examples_after(tab, "umphathi", ["sa", "si"]) == [request]
  come_back_on(tab, 2)
  answer(tab, ["wa", "u"])
  expect feedback(tab)[0] == "One more question" and examples(tab).is_empty()
  tab.click("Class 3")
  expect feedback(tab)[0] == "Not that class" and examples(tab).is_empty()
}

test "a noun that isn't approved, or isn't ticked for the frame, is passed over" {
  var course = five_nouns()
  if each("approved", "ticked") == "approved" {
    approve_noun(edit course, "isicelo", false)
  } else {
    course.frames[0].nouns.retain(word => word != "isicelo")
  }

  expect examples(open_answered(["sa", "si"], course)) == [patient]
}

test "an example goes when another tab withdraws its noun" {
  tab = open_answered(["sa", "si"])
  expect examples(tab) == [request]
  click_all(open_tab("/"), ["Tables", "Approve isicelo"])
  expect examples(tab).is_empty() and not tab.screen().lower_ascii().contains("isicelo")
}

test "an example goes when its noun falls due at midnight" {
  tab = open_with(five_nouns())
  _ = examples_after(tab, "ucingo", ["sa", "si"])
  answer_for(tab, "ikhadi", ["lwa", "lu"])
  expect examples(tab) == [phone]
  wait(15h + 1m)
  expect feedback(tab)[0] == "One mistake, about the noun" and examples(tab).is_empty()
}

test "what's saved is the same with an example as without" {
  tab = open_answered(["lwa", "lu"])
  expect examples(tab) == [phone]
  saved = tab.stored(:local, "learner")

  var course = five_nouns()
  approve_noun(edit course, "ucingo", false)
  tab.store(:local, "learner", none)
  tab.store(:local, "tables", json.encode(course))
  answer_for(tab, "ikhadi", ["lwa", "lu"])
  expect examples(tab).is_empty() and tab.stored(:local, "learner") == saved
}

test "on a phone, an example wraps, however long its words are" {
  set_time_limit(120s)
  var course = five_nouns()
  if each(false, true) {
    course.nouns[4].word = "u" + "cingo".repeat(15)
    course.nouns[4].meaning = "phone".repeat(15)
    course.frames[0].nouns.push(course.nouns[4].word)
  }

  tab = open_with(course)
  tab.resize(320, 740)
  answer_for(tab, "ikhadi", ["lwa", "lu"])
  for part in ["html", ".feedback", ".example"] { expect not tab.overflows_horizontally(css(part)) }
  box = tab.bounding_box(css(".example"))
  expect 0.0 <= box.x and box.x + box.width <= 320.0 and box.height > 40.0
}
