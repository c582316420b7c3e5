import test_tabs { BrowserTab, css }
import ../helpers { answer, arrived, feedback, open_at, saved_course, skip_to }

with test_tabs

fn change_cell(text: Str, typed: Str) -> BrowserTab {
  tab = open_at(arrived, ["ikhadi", "isiguli"])
  for step in ["Tables", "Linking forms"] { tab.click(step) }
  tab.double_click(css("td", text))
  tab.type(css("td input"), typed)
  tab.press("enter")
  tab
}

test "a form that the teacher makes shared is no longer evidence for one class" {
  // Class 11's subject is lu, so only its possessive comes to be shared with class 5.
  tab = change_cell("lwa", "lwa/la")
  tab.click("Practice")
  skip_to(tab, "ikhadi")
  answer(tab, ["la", "si"])
  expect feedback(tab)[0] == "Something doesn’t agree"
}

test "a changed form is the one that's marked right" {
  tab = change_cell("sa", "se")
  tab.reload()
  tab.click("Practice")
  skip_to(tab, "isiguli")
  answer(tab, ["sa", "si"])
  expect tab.texts(css(".chain ins")) == ["se"]
}

test "a paste from a spreadsheet changes every row that it covers" {
  tab = open_at(arrived, ["ikhadi", "isiguli"])
  for step in ["Tables", "Linking forms", css("td", "lolu")] { tab.click(step) }
  tab.paste(css(":focus"), "lolo\nlobo")
  concords = saved_course(tab)?.concords else panic("the tables were saved")
  expect concords.rows[10..].map(row => Text(row.demonstrative)) == ["lolo", "lobo", "lokhu"]
}

test "a cell that isn't a form is refused, with the reason" {
  tab = change_cell("lwa", "lwa-")
  expect tab.has_text(css("main"), "must be small letters, with / between spellings")
  tab.reload()
  tab.click("Linking forms")
  expect tab.count(css("td", text: "lwa")) == 1
}
