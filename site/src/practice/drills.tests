import test_tabs { BrowserTab, css }
import ../helpers {
  answer, answer_for, arrived, blocked, click_all, feedback, open_at, open_with, send, skip_to,
  small_course,
}
import ../rules/classes { Link }
import ../rules/pattern { Pattern }
import ../rules/standard_forms { standard_forms }

with test_tabs

fn drill_bar(tab: BrowserTab) -> List<Text> {
  tab.texts(css(".drill-bar strong, .drill-bar small"))
}

// Ikhadi and iphasela are in class 5, and ucingo is in class 11.
fn open_noun_drill() -> BrowserTab {
  tab = open_at(blocked, ["ikhadi", "iphasela", "ucingo"])
  answer(tab, ["wa", "u", "m"])
  tab.click("Drill the class of ikhadi")
  tab
}

fn open_form_drill() -> BrowserTab {
  tab = open_at(blocked, ["ikhadi", "ucingo"])
  answer(tab, ["li", "li", "li"])
  tab.click("Drill the class 5 possessive form")
  tab
}

test "a wrong class drills the noun: a classmate, a sentence, and then its class" {
  tab = open_noun_drill()
  expect drill_bar(tab) == ["Drilling the class of ikhadi", "0 of 3 in a row"]
  tab.click("iphasela")
  expect feedback(tab) == ["That’s its class", "Ikhadi is in class 5. So is iphasela."]
  tab.click("Next")
  answer(tab, ["la", "li", "li"])
  expect drill_bar(tab)[1] == "2 of 3 in a row" and tab.count(css(".drill-bar .hollow")) == 1
  tab.click("Next")
  tab.click("Class 5")
  expect drill_bar(tab) == ["Mended the class of ikhadi", "3 of 3 in a row"]
  tab.click("Back to the round")
  expect drill_bar(tab).is_empty() and tab.texts(css(".chain .noun")) == ["Ucingo"]
}

test "a wrong classmate or a wrong class starts the noun's drill again" {
  tab = open_noun_drill()
  tab.click("ucingo")
  expect feedback(tab) == ["Not that class", "Ucingo is in class 11. Ikhadi is in class 5."]
  expect tab.texts(css(".classmate b")) == ["iphasela"]
  click_all(tab, ["Next", "iphasela", "Next"])
  answer(tab, ["la", "li", "li"])
  click_all(tab, ["Next", "Class 1"])
  expect feedback(tab)[1] == "You chose class 1 (a person). Ikhadi is in class 5."
  expect drill_bar(tab)[1] == "0 of 3 in a row"
  tab.click("Progress")
  expect tab.texts(css(".panels li small"))
    == ["Class 5 · 3 mistakes", "0 of 3 passed · next on Mar 2, 2027", "1 time, for ikhadi"]
}

test "a wrong form drills that form alone, with the class and the other words given" {
  tab = open_form_drill()
  expect tab.is_visible("This noun is in class 5. Fill in its possessive form.")
  expect tab.count(css(".chain input")) == 1 and tab.value(css(".chain input")) == ""
  expect tab.texts(css(".chain .given")) == ["li", "li"]
  answer(tab, ["la"])
  tab.click("Next")
  answer(tab, ["wa"])
  expect feedback(tab) == ["Not that form", "The class 5 possessive form is “la”, not “wa”."]
  for _ in 0..3 {
    tab.click("Next")
    answer(tab, ["la"])
  }

  expect feedback(tab) == ["That’s the form", "The class 5 possessive form is “la”."]
  expect drill_bar(tab) == ["Mended the class 5 possessive form", "3 of 3 in a row"]
}

test "a form's drill asks for that link, wherever it is" {
  tab = open_at(blocked, ["ikhadi", "ucingo"])
  answer(tab, ["la", "li", "lu"])
  tab.click("Drill the class 5 object form")
  expect tab.texts(css(".chain .given")) == ["la", "li"] and tab.count(css(".chain input")) == 1
  answer(tab, ["li"])
  expect feedback(tab) == ["That’s the form", "The class 5 object form is “li”."]
}

test "a form's drill takes the class's nouns in turn" {
  tab = open_at(arrived, ["ikhadi", "iphasela", "isiguli"])
  answer(tab, ["li", "li"])
  for noun in ["Iphasela", "Ikhadi", "Iphasela"] {
    tab.press("enter")
    expect tab.texts(css(".chain .noun")) == [noun]
    answer(tab, ["la"])
  }
}

test "a noun whose class has all the same forms still isn't a classmate" {
  tab = open_at(send, ["imali", "ikhadi", "imiyalezo", "ingane"])
  answer(tab, ["li", "la"])
  click_all(tab, ["Drill the class of imali", "imiyalezo"])
  expect feedback(tab) == ["Not that class", "Imiyalezo is in class 4. Imali is in class 9."]
}

test "a drill outlasts a reload, until it's left" {
  tab = open_form_drill()
  answer(tab, ["la"])
  tab.reload()
  expect drill_bar(tab) == ["Drilling the class 5 possessive form", "1 of 3 in a row"]
  tab.click("Leave the drill")
  tab.reload()
  expect drill_bar(tab).is_empty() and tab.is_visible("Another sentence")
}

test "a drill whose noun has lost its approval isn't offered, and the round goes on" {
  tab = open_at(arrived, ["ikhadi", "isiguli", "imali"])
  answer(tab, ["wa", "u"])
  click_all(tab, ["Tables", "Approve ikhadi", "Practice"])
  answer_for(tab, "imali", ["ya", "i"])
  expect tab.texts(css(".feedback button")) == ["Next"]
}

test "holding Enter doesn't skip the feedback" {
  tab = open_form_drill()
  tab.type(css(".chain input"), "la")
  tab.key_down("enter")
  for _ in 0..5 { tab.key_repeat("enter") }
  tab.key_up("enter")
  expect feedback(tab)[0] == "That’s the form" and drill_bar(tab)[1] == "1 of 3 in a row"
}

fn open_frame(zulu: Str) -> BrowserTab {
  var course = small_course(arrived, ["ikhadi", "isiguli"])
  course.frames[0].pattern = Pattern.parse(zulu) catch _ { panic("it's a good frame") }
  tab = open_with(course)
  skip_to(tab, "ikhadi")
  tab
}

const subject_twice = "[noun] [possessive]kho [subject]fikile, [subject]lapha."

test "a form's drill doesn't show its answer in another word with the same link" {
  tab = open_frame(subject_twice)
  answer(tab, ["la", "x", "x"])
  tab.click("Drill the class 5 subject form")
  expect tab.texts(css(".chain .given")) == ["la"]
}

test "a form that's missed in two words is one wrong form, and is corrected once" {
  tab = open_frame(subject_twice)
  answer(tab, ["la", "x", "x"])
  expect feedback(tab) == [
    "Right class, one wrong form",
    "What you got right fits only class 5, so you know the noun. The class 5 subject form is “li”, not “x”.",
  ]
}

test "however often a link comes, it's one form, which its drill hides until she has answered" {
  (link, times) = (each(Link.all), each(1, 2, 3))
  other = if link is :possessive { Link.subject } else { :possessive }
  (form, other_form) = (standard_forms.form(:c5, link), standard_forms.form(:c5, other))
  tab = open_frame("[noun] [{other.name}]" + " [{link.name}]".repeat(times))
  answer(tab, [other_form])
  for spelling in ["x", "y", "x"][..times] { answer(tab, [spelling]) }
  misspelled = if times == 1 { "“x”" } else { "“x” or “y”" }
  expect feedback(tab) == [
    "Right class, one wrong form",
    "What you got right fits only class 5, so you know the noun. The class 5 {link.name} form is “{form}”, not {misspelled}.",
  ]

  tab.press("enter")
  expect tab.texts(css(".chain .letters b")) == ["Ikhadi", other_form]
  answer(tab, [form])
  expect tab.texts(css(".chain .letters b"))[2..] == List.filled(times, form)
  expect drill_bar(tab)[1] == "1 of 3 in a row"
}
