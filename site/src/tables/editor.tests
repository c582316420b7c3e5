import test_tabs { BrowserTab, css }
import ../helpers { arrived, open_at }

with test_tabs

fn open_form(steps: [Str]) -> BrowserTab {
  tab = open_at(arrived, ["ikhadi", "isiguli"])
  tab.click("Tables")
  for step in steps { tab.click(step) }
  tab
}

test "Escape and Back don't throw away a frame that she's writing" {
  tab = open_form(["Frames", "Add a frame"])
  tab.type("In Zulu", "Ngiya[object]bona [noun] [demonstrative].")
  if each(false, true) { tab.back() } else { tab.press("escape") }
  expect tab.count(css("form.editor")) == 1
}
