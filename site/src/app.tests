import test_tabs { css, open_tab }
import ./helpers { answer, answer_for, blocked, click_all, come_back_on, feedback, open_at }
import ./rules/starter_course { starter_course }

with test_tabs

test "the README's example runs as it's shown" {
  tab = open_tab("/")
  click_all(tab, ["Tables", "Frames"])
  for frame in starter_course().frames[1..] { tab.click("Approve {frame.pattern.text}") }
  tab.click("Practice")
  answer_for(tab, "ikhadi", ["wa", "u", "m"])
  expect tab.is_visible("Your card is blocked, but we will unblock it.")
  expect tab.texts(css(".chain ins")) == ["la", "li", "li"]
  expect feedback(tab) == [
    "One mistake, about the noun",
    "Your words all follow class 1 (a person). Ikhadi is in class 5.",
  ]

  tab.click("Drill the class of ikhadi")
  click_all(tab, [if tab.is_visible("iphasela") { "iphasela" } else { "ikhasimende" }, "Next"])
  answer(tab, ["la", "li", "li"])
  click_all(tab, ["Next", "Class 5"])
  expect tab.is_visible("Mended the class of ikhadi")
  click_all(tab, ["Tables", "Restore the starter", "Replace the tables"])
  expect tab.is_disabled("Restore the starter")
  come_back_on(tab, 2)
  expect tab.is_visible("Recall 1 of 3: the class of ikhadi")
}

test "no screen is wider than a phone" {
  tab = open_at(blocked, ["ikhadi", "ucingo"])
  tab.resize(360, 740)
  answer(tab, ["wa", "u", "m"])
  for step in [
    "Practice",
    "Drill the class of ikhadi",
    "Progress",
    "Tables",
    "Frames",
    "Linking forms",
  ] {
    tab.click(step)
    expect not tab.overflows_horizontally(css("html"))
  }
}

test "progress that can't be read is reported, and practice goes on" {
  tab = open_tab("/?screen=progress")
  tab.store(:local, "learner", "damaged")
  expect tab.is_visible("Your saved progress couldn’t be read, so it has started again.")
  tab.click("Practice")
  expect tab.is_visible("Check")
}

test "random use doesn't break the page" {
  set_time_limit(120s)
  tab = open_tab(each("/", "/?screen=tables"))
  tab.run_random_steps(80)
}
