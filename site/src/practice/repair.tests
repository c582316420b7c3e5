import test_tabs { css, open_tab }
import ../helpers { answer, arrived, blocked, feedback, open_at, send }

with test_tabs

const possessive = "Possessive form in …kho"

test "the first visit opens on a sentence to repair" {
  tab = open_tab("/")
  expect tab.count(css(".chain input")) >= 2 and tab.count(css("input:focus")) == 1
}

test "the noun is swapped, and the other words start as they were" {
  tab = open_at(blocked, ["ikhadi", "ucingo"])
  expect tab.texts(css(".start .zulu")) == ["Ucingo lwakho luvinjiwe, kodwa sizoluvula."]
  expect tab.is_visible("Your phone is blocked, but we will unblock it.")
  expect tab.is_visible("Your card is blocked, but we will unblock it.")
  expect tab.texts(css(".chain .noun")) == ["Ikhadi"]
  expect tab.texts(css(".chain .tag")) == ["noun", "possessive", "subject", "object"]
  expect tab.value(possessive) == "lwa" and tab.value("Object form in sizo…vula.") == "lu"
}

test "a right sentence is confirmed, and Enter goes on to another noun" {
  tab = open_at(blocked, ["ikhadi", "ucingo"])
  answer(tab, ["lakho", "Li-", "li"])
  expect feedback(tab) == ["Every word agrees", "Ikhadi is in class 5."]
  expect tab.texts(css(".chain .right")) == ["la", "li", "li"]
  tab.press("enter")
  expect tab.texts(css(".chain .noun")) == ["Ucingo"] and feedback(tab).is_empty()
}

test "a right sentence says which other classes it would fit" {
  tab = open_at(arrived, ["umyalezo", "ikhadi"])
  answer(tab, ["wa", "u"])
  expect feedback(tab)[1] == "Umyalezo is in class 3. These forms would also fit class 1."
}

test "following the class for people is one mistake about the noun" {
  tab = open_at(blocked, ["ikhadi", "ucingo"])
  answer(tab, ["wa", "u", "m"])
  expect feedback(tab) == [
    "One mistake, about the noun",
    "Your words all follow class 1 (a person). Ikhadi is in class 5.",
  ]

  expect tab.texts(css(".chain del")) == ["wa", "u", "m"]
  expect tab.texts(css(".chain ins")) == ["la", "li", "li"]
}

test "shared forms aren't put down to one class" {
  tab = open_at(arrived, ["ikhasimende", "isiguli"])
  answer(tab, ["wa", "u"])
  expect feedback(tab)[1]
    == "Your words all follow class 1 or 3, which share these forms, so there’s no telling which you meant. Ikhasimende is in class 5."
}

test "one slip is put down to its form" {
  tab = open_at(blocked, ["ikhadi", "ucingo"])
  answer(tab, ["li", "li", "li"])
  expect feedback(tab) == [
    "Right class, one wrong form",
    "What you got right fits only class 5, so you know the noun. The class 5 possessive form is “la”, not “li”.",
  ]
}

test "when the answers don't show her class, she's asked before anything is given away" {
  tab = open_at(send, ["umyalezo", "ikhadi"])
  answer(tab, ["u", "wa"])
  expect feedback(tab)[0] == "Something doesn’t agree"
  tab.press("enter")
  expect tab.count(css(".chain ins, .chain .right, .evidence")) == 0 and not tab.is_visible("Next")
  tab.click("Class 3")
  expect feedback(tab)[1]
    == "You named class 3, so you know the noun. The class 3 object form is “wu”, not “u”."

  expect tab.texts(css(".chain ins")) == ["wu"]
}

test "naming another class makes an unclear sentence a mistake about the noun" {
  tab = open_at(send, ["umyalezo", "ikhadi"])
  answer(tab, ["u", "wa"])
  tab.click("Class 1")
  expect feedback(tab) == [
    "One mistake, about the noun",
    "You took it for class 1 (a person). Umyalezo is in class 3.",
  ]
}

test "an empty box is pointed out, and isn't marked" {
  tab = open_at(blocked, ["ikhadi", "ucingo"])
  answer(tab, ["", "li", "li"])
  expect tab.is_visible("Put a linking form in each box, in letters only.")
  expect tab.is_focused(possessive) and feedback(tab).is_empty()
  tab.type(possessive, "la")
  tab.click("Check")
  expect feedback(tab)[0] == "Every word agrees"
}

test "the warning about an empty box doesn't carry over to the next sentence" {
  tab = open_at(blocked, ["ikhadi", "ucingo"])
  answer(tab, ["", "li", "li"])
  expect tab.count(css(".work [role=alert]")) == 1
  tab.click("Another sentence")
  expect tab.count(css(".work [role=alert]")) == 0
}

test "the evidence has a bead under each class that has a form, and a string where all do" {
  tab = open_at(blocked, ["ikhadi", "ucingo"])
  answer(tab, ["wa", "u", "m"])
  expect tab.texts(css(".evidence tbody th")) == ["possessive wa", "subject u", "object m"]
  expect tab.texts(css(".evidence .bead")) == ["1", "3", "1", "3", "1"]
  expect tab.texts(css(".evidence .strung")) == ["1", "1", "1"]
  expect tab.texts(css(".evidence th.own")) == ["5"]
}

test "the evidence strings every class that shares all the forms" {
  tab = open_at(arrived, ["ikhadi", "isiguli"])
  answer(tab, ["wa", "u"])
  expect tab.texts(css(".evidence .strung")) == ["1", "3", "1", "3"]
}

test "holding Enter doesn't run through the boxes, and hand in the old forms" {
  tab = open_at(blocked, ["ikhadi", "ucingo"])
  tab.key_down("enter")
  for _ in 0..5 { tab.key_repeat("enter") }
  tab.key_up("enter")
  expect tab.is_focused("Subject form in …vinjiwe,") and feedback(tab).is_empty()
}

test "typing replaces the old form" {
  tab = open_at(blocked, ["ikhadi", "ucingo"])
  for key in ["l", "a"] { tab.press(key) }
  expect tab.value(possessive) == "la"
}

test "the boxes can't be changed while she's asked for the class" {
  tab = open_at(blocked, ["ikhadi", "ucingo"])
  expect tab.attribute(possessive, "readonly") is none
  answer(tab, ["x", "y", "z"])
  expect tab.attribute(possessive, "readonly") is not none
}

test "the thread runs from the first word of the chain to its last" {
  tab = open_at(send, ["umyalezo", "ikhadi"])
  expect tab.texts(css(".to-right .tag")) == ["object", "noun"]
  expect tab.texts(css(".from-left .tag")) == ["noun", "possessive"]
  expect tab.count(css(".to-right, .from-left")) == 3
}

test "Enter with Shift still down doesn't hand in a sentence that's half repaired" {
  tab = open_at(blocked, ["ikhadi", "ucingo"])
  tab.type(possessive, "LA")
  tab.press("shift+enter")
  expect feedback(tab).is_empty() and tab.is_focused("Subject form in …vinjiwe,")
}

test "with or without Shift, each press of Enter is one step, and its repeats are none" {
  tab = open_at(blocked, ["ikhadi", "ucingo"])
  for modifier in each<List<Str>>([], ["shift"]) { tab.key_down(modifier) }
  for form in ["la", "li", "li"] {
    expect feedback(tab).is_empty()
    tab.type(css("input:focus"), form)
    tab.key_down("enter")
    for _ in 0..3 { tab.key_repeat("enter") }
    tab.key_up("enter")
  }

  expect feedback(tab) == ["Every word agrees", "Ikhadi is in class 5."]
}

test "a right form with the end of its word isn't a wrong form" {
  tab = open_at(blocked, ["ikhadi", "ucingo"])
  answer(tab, ["lakho", "livinjiwe", "livula"])
  expect feedback(tab)[0] == "Every word agrees"
}
