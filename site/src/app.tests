import test_tabs { css, open_tab }
import ./helpers { answer, blocked, open_at }

with test_tabs

test "no screen is wider than a phone" {
  tab = open_at(blocked, ["ikhadi", "ucingo"])
  tab.resize(360, 740)
  answer(tab, ["wa", "u", "m"])
  for step in [
    "Practice",
    "Drill the class of ikhadi",
    "Progress",
    "Tables",
    "Frames",
    "Linking forms",
  ] {
    tab.click(step)
    expect not tab.overflows_horizontally(css("html"))
  }
}

test "progress that can't be read is reported, and practice goes on" {
  tab = open_tab("/?screen=progress")
  tab.store(:local, "learner", "damaged")
  expect tab.is_visible("Your saved progress couldn’t be read, so it has started again.")
  tab.click("Practice")
  expect tab.is_visible("Check")
}

test "random use doesn't break the page" {
  set_time_limit(120s)
  tab = open_tab(each("/", "/?screen=tables"))
  tab.run_random_steps(80)
}
