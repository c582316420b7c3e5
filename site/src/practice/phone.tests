// On a phone, what she has to read is on the screen.
import test_tabs { BrowserTab, css, wait }
import ../helpers {
  answer, feedback, five_nouns, open_with, open_with_record, record_with_due, skip_to,
}
import ../rules/starter_course { starter_course }

with test_tabs

// They're between the page's header and its bar of links, which both stay on a phone's screen.
fn expect_in_view(tab: BrowserTab, selectors: [Str]) {
  wait(1s)
  (header, links) = (tab.bounding_box(css(".shell > header")), tab.bounding_box(css("nav")))
  for selector in selectors {
    for box in tab.bounding_boxes(css(selector)) {
      expect header.y + header.height <= box.y and box.y + box.height <= links.y
    }
  }
}

test "a verdict leaves the corrected sentence, the headline and the example in view" {
  set_time_limit(120s)
  tab = open_with(five_nouns())
  tab.resize(390, 740)
  skip_to(tab, "ikhadi")
  answer(tab, ["sa", "si"])
  expect_in_view(tab, [".chain", ".feedback h2", ".example"])
  tab.press("enter")
  expect tab.is_visible("Drilling the class of ikhadi")
}

test "the verdict that follows a class's question is in view" {
  set_time_limit(120s)
  tab = open_with_record(starter_course(), record_with_due(starter_course(), ["umphathi"]))
  tab.resize(390, 740)
  answer(tab, List.filled(tab.count(css(".chain input")), "wa"))
  tab.click("Class 1")
  expect feedback(tab)[0] == "Right class, wrong forms"
  expect_in_view(tab, [".chain", ".feedback h2"])
}

// The headings of the chart's columns that are wholly within it, and clear of the pinned one.
fn columns_in_view(tab: BrowserTab, chart: Str) -> List<Text> {
  wait(1s)
  (frame, boxes) = (tab.bounding_box(css(chart)), tab.bounding_boxes(css("{chart} thead th")))
  var found = List<Text>()
  for at, heading in tab.texts(css("{chart} thead th")) {
    left = if at == 0 { frame.x } else { boxes[0].x + boxes[0].width }
    if left - 1.0 <= boxes[at].x and boxes[at].x + boxes[at].width <= frame.x + frame.width + 1.0 {
      found.push(heading)
    }
  }

  found
}

const hint = "Scroll sideways for more."

test "the look-up opens on forms, and says that there's more to the side" {
  set_time_limit(120s)
  tab = open_with(five_nouns())
  tab.resize(360, 740)
  tab.click("Look up the forms")
  expect columns_in_view(tab, "dialog .forms")[..3] == ["Class", "Subject", "Negative"]
  expect tab.is_visible(hint)
}
