import json
import test_tabs { BrowserTab, css, open_blank_tab, open_tab, wait }
import ../helpers {
  answer, answer_for, answer_rightly, arrived, click_all, come_back_on, feedback, in_other_tab,
  miss, open_with, open_with_record, record_with_due, skip_to, small_course,
}
import ../store { Learner }

with test_tabs

const words: List<Str> = ["ikhadi", "isiguli", "umphathi"]

fn open_practice() -> BrowserTab { open_with(small_course(arrived, words)) }

fn open_first_recall(word: Str) -> BrowserTab {
  tab = open_practice()
  miss(tab, word)
  come_back_on(tab, 2)
  tab
}

fn finish_card_drill(tab: BrowserTab) {
  click_all(tab, ["Class 5", "Next"])
  answer(tab, ["la", "li"])
  click_all(tab, ["Next", "Class 5", "Back to the round"])
}

fn bar(tab: BrowserTab) -> List<Text> { tab.texts(css(".recall-bar strong, .recall-bar small")) }

// Reads part of Progress, and goes back to Practice.
fn progress(tab: BrowserTab, selector: Str) -> List<Text> {
  tab.click("Progress")
  found = tab.texts(css(selector))
  tab.click("Practice")
  found
}

fn spots(tab: BrowserTab) -> List<Text> { progress(tab, ".spots h3, .spots li div > *") }

fn habits(tab: BrowserTab) -> List<Text> { progress(tab, ".habits li div > *") }

fn status(passed: Int, next: Int) -> Text { "{passed} of 3 passed · next on Mar {next}, 2027" }

// Whether "Look up the forms" shows, and whether the legend's example does.
fn aids(tab: BrowserTab) -> (Bool, Bool) {
  (tab.is_visible("Look up the forms"), tab.has_text(css(".legend"), "ikhadi lakho lifikile"))
}

test "three recalls make a noun learned, until it's missed again" {
  tab = open_practice()
  answer_for(tab, "ikhadi", ["sa", "si"])
  tab.press("enter")
  finish_card_drill(tab)
  expect bar(tab).is_empty() and aids(tab) == (true, true)
  expect spots(tab) == ["Mended", "ikhadi", "Class 5 · 1 mistake, now mended", status(0, 2)]

  come_back_on(tab, 2)
  expect bar(tab) == ["Recall 1 of 3: the class of ikhadi", "1 due"] and aids(tab) == (false, false)
  expect not tab.is_visible("Another sentence")
  answer(tab, ["la", "li"])
  expect feedback(tab) == ["Every word agrees", "Ikhadi is in class 5."]
    and aids(tab) == (true, true)
  expect bar(tab)[1..] == [status(1, 5), "0 due"]

  come_back_on(tab, 4)
  expect bar(tab).is_empty()
  for day in [5, 8] {
    come_back_on(tab, day)
    expect bar(tab) == ["Recall 2 of 3: the class of ikhadi", "1 due"]
  }

  answer(tab, ["la", "li"])
  come_back_on(tab, 14)
  expect bar(tab).is_empty() and spots(tab)[3] == status(2, 15)
  come_back_on(tab, 15)
  answer(tab, ["la", "li"])
  expect bar(tab) == ["Recall 3 of 3: the class of ikhadi", "3 of 3 passed · learned", "0 due"]
  expect habits(tab).is_empty() and tab.is_visible("1 of 10 sentences")
  click_all(tab, ["Progress", css("summary", "Learned (1)")])
  expect tab.texts(css("details li div > *")) == ["ikhadi", "Class 5 · 1 mistake"]
  expect tab.texts(css(".totals dd")) == ["1", "0", "1", "0"]

  come_back_on(tab, 16)
  miss(tab, "ikhadi")
  expect spots(tab) == ["Open", "ikhadi", "Class 5 · 2 mistakes", status(0, 17)]
  expect habits(tab) == ["Class 7", "2 times, for ikhadi"]
}

test "shared forms bring a question that gives nothing away, and nothing is counted yet" {
  tab = open_first_recall("umphathi")
  saved = tab.stored(:local, "learner")
  answer(tab, ["wa", "u"])
  expect feedback(tab) == [
    "One more question",
    "Your words don’t show which class you had in mind, so nothing is counted yet.",
  ]

  expect tab.is_visible("Which class is umphathi in?") and tab.count(css(".classes button")) == 13
  expect tab.count(css(".evidence, .chain .form")) == 0 and aids(tab) == (false, false)
  expect spots(tab) == ["Open", "umphathi", "1 mistake", "0 of 3 passed · due"]
  tab.reload()
  expect bar(tab) == ["Recall 1 of 3: the class of umphathi", "1 due"] and tab.is_visible("Check")
  expect tab.stored(:local, "learner") == saved
}

test "naming the class after shared forms passes the recall" {
  tab = open_first_recall("umphathi")
  answer(tab, ["wa", "u"])
  tab.click("Class 1")
  expect feedback(tab) == ["That’s its class", "Umphathi is in class 1."]
    and aids(tab) == (true, true)
  expect tab.count(css(".evidence, .chain .form")) == 3
  expect spots(tab) == ["Mended", "umphathi", "Class 1 · 1 mistake, now mended", status(1, 5)]
}

test "naming another class after shared forms is a mistake about the noun, and no habit" {
  tab = open_first_recall("umphathi")
  answer(tab, ["wa", "u"])
  click_all(tab, ["Class 3", "Drill the class of umphathi"])
  expect tab.is_visible("0 of 3 in a row") and bar(tab).is_empty()
  expect spots(tab) == ["Open", "umphathi", "Class 1 · 2 mistakes", status(0, 3)]
  expect habits(tab) == ["Class 7", "1 time, for umphathi"]
}

// Umphathi has one mistake, and its first recall is due on the 1st.
fn open_manager_due() -> BrowserTab {
  course = small_course(arrived, words)
  open_with_record(course, record_with_due(course, ["umphathi"]))
}

test "shared forms are marked as right, with their diagram, only once she has named a class" {
  diagram = "The classes that have each of your forms"
  tab = open_manager_due()
  answer(tab, ["wa", "u"])
  expect feedback(tab)[0] == "One more question"
  expect not tab.is_visible(diagram) and tab.count(css(".chain .right")) == 0
  tab.click("Class 3")
  expect feedback(tab) == ["Not that class", "You chose class 3 (a thing). Umphathi is in class 1."]
  expect tab.is_visible(diagram) and tab.texts(css(".chain .right")) == ["wa", "u"]
}

test "a class that's named after shared forms isn't counted, if another tab has failed the recall" {
  tab = open_manager_due()
  answer(tab, ["wa", "u"])
  in_other_tab(tab, false, other => answer(other, ["sa", "si"]))
  theirs = tab.stored(:local, "learner")
  expect feedback(tab)[0] == "One more question"
  tab.click("Class 3")
  expect feedback(tab).is_empty()
  expect tab.is_visible("Drilling the class of umphathi") and tab.is_visible("0 of 3 in a row")
  expect tab.stored(:local, "learner") == theirs
  expect spots(tab) == ["Open", "umphathi", "Class 1 · 2 mistakes", status(0, 2)]
}

test "a slip of form passes the noun's recall, and is drilled at once" {
  tab = open_first_recall("ikhadi")
  answer(tab, ["la", "lu"])
  tab.click("Drill the class 5 subject form")
  expect spots(tab) == [
    "Mended", "ikhadi", "Class 5 · 1 mistake, now mended", status(1, 5),
    "Open", "Class 5 subject", "1 mistake", status(0, 3),
  ]
}

test "a recall that follows another class is one mistake about the noun, and adds no bead" {
  tab = open_first_recall("ikhadi")
  answer(tab, ["sa", "si"])
  expect spots(tab) == ["Open", "ikhadi", "Class 5 · 2 mistakes", status(0, 3)]
  expect habits(tab) == ["Class 7", "2 times, for ikhadi"] and tab.is_visible("1 of 10 sentences")
}

test "an unclear recall has nothing to look up until she has named the class" {
  (named, expected) = each(("Class 5", status(1, 5)), ("Class 1", status(0, 3)))
  tab = open_first_recall("ikhadi")
  answer(tab, ["x", "y"])
  expect feedback(tab)[0] == "Something doesn’t agree" and aids(tab) == (false, false)
  tab.click(named)
  expect bar(tab)[1] == expected and tab.is_visible("1 of 10 sentences")
}

test "each missed form is one fill-in, whether or not it was drilled" {
  tab = open_practice()
  answer_for(tab, "isiguli", ["x", "y"])
  click_all(tab, ["Class 7", "Drill the class 7 possessive form"])
  for _ in 0..3 {
    answer(tab, ["sa"])
    tab.press("enter")
  }

  expect progress(tab, ".spots h3, .spots b")
    == ["Open", "Class 7 subject", "Mended", "Class 7 possessive"]
  come_back_on(tab, 2)
  for (link, form, due) in [("possessive", "sa", 2), ("subject", "si", 1)] {
    expect bar(tab) == ["Recall 1 of 3: the class 7 {link} form", "{due} due"]
    expect tab.count(css(".chain input")) == 1 and aids(tab) == (false, false)
    answer(tab, [form])
    tab.click("Next")
  }

  expect bar(tab).is_empty()
  expect spots(tab) == [
    "Mended",
    "Class 7 possessive", "1 mistake, now mended", status(1, 5),
    "Class 7 subject", "1 mistake, now mended", status(1, 5),
  ]
}

test "a missed fill-in starts that form's drill, which comes before the other recalls" {
  tab = open_practice()
  miss(tab, "isiguli", ["si", "si"])
  miss(tab, "ikhadi", ["li", "li"])
  come_back_on(tab, 2)
  answer(tab, ["x"])
  expect bar(tab) == ["Recall 1 of 3: the class 7 possessive form", status(0, 3), "1 due"]
  tab.click("Drill the class 7 possessive form")
  for _ in 0..3 {
    expect bar(tab).is_empty()
    answer(tab, ["sa"])
    tab.click("Next")
  }

  expect bar(tab) == ["Recall 1 of 3: the class 5 possessive form", "1 due"]
}

test "with no swap she names the class, and a page with nothing to practice finds that at midnight" {
  (named, expected) = each(("Class 5", status(1, 5)), ("Class 7", status(0, 3)))
  tab = open_practice()
  miss(tab, "ikhadi")
  tab.store(:local, "tables", json.encode(small_course(arrived, ["ikhadi"])))
  expect tab.is_visible("There’s nothing to practice yet")
  wait(15h + 1m)
  expect tab.is_visible("Which class is ikhadi in?") and aids(tab) == (false, false)
  tab.click(named)
  expect bar(tab)[1] == expected and habits(tab) == ["Class 7", "1 time, for ikhadi"]
}

// Ikhadi's second recall is due on the 5th.
fn open_after_first_recall(day: Int) -> BrowserTab {
  tab = open_first_recall("ikhadi")
  answer(tab, ["la", "li"])
  come_back_on(tab, day)
  tab
}

test "a drill puts off a recall only if it's due, and passes none" {
  (day, next) = each((3, 5), (5, 6))
  tab = open_after_first_recall(day)
  click_all(tab, ["Progress", "Drill the class of ikhadi"])
  finish_card_drill(tab)
  expect bar(tab).is_empty() and spots(tab)[3] == status(1, next)
}

test "a recall that's answered in two tabs passes once" {
  first = open_after_first_recall(5)
  second = open_tab("/")
  expect bar(first) == bar(second) and bar(second)[0] == "Recall 2 of 3: the class of ikhadi"
  answer(first, ["la", "li"])
  expect bar(second).is_empty() and spots(second)[3] == status(2, 12)
}

test "a tab that didn't hear of a pass, a drill or a mistake that day doesn't pass its recall" {
  frozen = open_after_first_recall(5)
  deed = each("pass", "drill", "mistake")
  in_other_tab(frozen, false, other => match deed {
    "pass" => answer(other, ["la", "li"])
    "drill" => click_all(other, ["Progress", "Drill the class of ikhadi", "Class 5"])
    else => answer(other, ["sa", "si"])
  })

  theirs = frozen.stored(:local, "learner")
  expect bar(frozen)[0] == "Recall 2 of 3: the class of ikhadi"
  answer(frozen, ["la", "li"])
  expect bar(frozen).is_empty() and frozen.stored(:local, "learner") == theirs
}

fn open_in_zone(zone: Str) -> BrowserTab {
  tab = open_blank_tab()
  tab.set_time_zone(zone)
  tab.store(:local, "tables", json.encode(small_course(arrived, words)))
  tab.visit("/")
  tab
}

// It's 23:50 there, on the 1st.
fn open_in_johannesburg() -> BrowserTab {
  tab = open_in_zone("Africa/Johannesburg")
  wait(12h + 50m)
  tab
}

test "a mistake just before the browser's midnight is due just after it, at the next exercise" {
  tab = open_in_johannesburg()
  miss(tab, "ikhadi")
  wait(15m)
  expect bar(tab).is_empty()
  tab.click("Another sentence")
  expect bar(tab) == ["Recall 1 of 3: the class of ikhadi", "1 due"]
}

test "a mistake is dated when she answers, and one just after midnight waits for the next day" {
  tab = open_in_johannesburg()
  skip_to(tab, "ikhadi")
  wait(40m)
  miss(tab, "ikhadi")
  wait(8h + 30m)
  tab.click("Another sentence")
  expect bar(tab).is_empty() and spots(tab)[3] == status(0, 3)
}

test "if the date goes back, a recall waits for its day" {
  tab = open_first_recall("ikhadi")
  expect not bar(tab).is_empty()
  tab.close()
  western = open_in_zone("Pacific/Honolulu")
  expect bar(western).is_empty() and spots(western)[3] == status(0, 2)
  wait(1h)
  western.click("Another sentence")
  expect bar(western) == ["Recall 1 of 3: the class of ikhadi", "1 due"]
}

// On the 6th, the class 7 subject form has been due since the 2nd, umphathi since the 3rd and
// ikhadi since the 5th.
fn open_three_due() -> BrowserTab {
  tab = open_practice()
  miss(tab, "isiguli", ["sa", "x"])
  for (day, word) in [(2, "umphathi"), (4, "ikhadi")] {
    come_back_on(tab, day)
    tab.click("Later")
    miss(tab, word)
  }

  come_back_on(tab, 6)
  tab
}

test "nouns come first, the longest overdue first, and a withdrawn one keeps its place" {
  tab = open_three_due()
  click_all(tab, ["Tables", "Approve umphathi", "Practice"])
  expect bar(tab) == ["Recall 1 of 3: the class of ikhadi", "2 due"]
  expect not tab.screen().lower_ascii().contains("umphathi")
  click_all(tab, ["Tables", "Approve umphathi", "Practice"])
  expect bar(tab) == ["Recall 1 of 3: the class of umphathi", "3 due"]
  answer_rightly(tab)
  click_all(tab, ["Class 1", "Next"])
  expect bar(tab) == ["Recall 1 of 3: the class of ikhadi", "2 due"]
  answer_rightly(tab)
  tab.click("Next")
  expect bar(tab) == ["Recall 1 of 3: the class 7 subject form", "1 due"]
}

test "Later puts recalls off, even over a reload, until the next round or the next day" {
  tab = open_three_due()
  tab.click("Later")
  tab.reload()
  expect bar(tab).is_empty() and tab.is_visible("Another sentence") and aids(tab) == (true, true)
  expect progress(tab, ".recalls-due") == ["3 recalls are due."]
  if each("round", "day") == "round" {
    for _ in 3..10 {
      answer_rightly(tab)
      tab.click("Next")
    }

    expect tab.texts(css(".recalls-due")) == ["3 recalls are due."]
    tab.click("Start the next round")
  } else {
    wait(15h)
    tab.click("Another sentence")
  }

  expect bar(tab) == ["Recall 1 of 3: the class of umphathi", "3 due"]
}

test "yesterday's summary doesn't give away today's recall" {
  tab = open_practice()
  miss(tab, "ikhadi")
  for _ in 1..10 {
    answer_rightly(tab)
    tab.click("Next")
  }

  come_back_on(tab, 2)
  expect bar(tab)[1] == "1 due" and tab.count(css(".sentences")) == 0
  answer_rightly(tab)
  tab.click("Next")
  expect tab.is_visible("Your next recall is on Mar 5, 2027.") and tab.count(css(".sentences")) == 1
}

test "starting over forgets recalls, and that they were put off" {
  tab = open_three_due()
  click_all(tab, ["Later", "Progress", "Start over", "Forget it all"])
  expect tab.stored(:local, "learner") == json.encode(Learner {})
  come_back_on(tab, 7)
  expect bar(tab).is_empty() and spots(tab).is_empty()
}

// This is what the page saved before there were recalls.
fn old_record() -> Text {
  forms = [1, 2, 3, 6, 7, 9, 10, 11].map(number => `{"form":["c` + "{number}" + `","subject"]}`)
  counts = forms.map(form => "[{form},1]").join(",")
  `{"record":{"mistakes":[`
    + counts
    + `,[{"noun":["ikhadi","c5"]},2]],`
    + `"mixups":[[{"word":"ikhadi","class":"c5","followed":["c7"]},2]],`
    + `"mended":[`
    + forms.join(",")
    + `]},`
    + `"rounds":{"beads":[],"totals":[["wrong_class",2],["wrong_form",8]]}}`
}

test "a record from before there were recalls keeps its counts, and is all due at once" {
  set_time_limit(120s)
  tab = open_blank_tab()
  tab.store(:local, "learner", old_record())
  tab.visit("/")
  expect tab.count(css("[role=alert]")) == 0
  expect bar(tab) == ["Recall 1 of 3: the class of ikhadi", "9 due"]
  expect spots(tab)[..8] == [
    "Open", "ikhadi", "2 mistakes", "0 of 3 passed · due",
    "Mended", "Class 1 subject", "1 mistake, now mended", "0 of 3 passed · due",
  ]

  expect habits(tab) == ["Class 7", "2 times, for ikhadi"]
  expect progress(tab, ".totals dd") == ["10", "0", "2", "8"]
  tab.click("Later")
  var times = 0
  for _ in 0..120 {
    if tab.texts(css(".swap .new b")) == ["ikhadi"] { times += 1 }
    tab.click("Another sentence")
  }

  expect 20 <= times <= 42
}
