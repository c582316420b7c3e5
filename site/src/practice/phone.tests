// On a phone, what she has to read is on the screen.
import random { Rng }
import test_tabs { BrowserTab, css, wait }
import ../helpers {
  answer, answer_for, arrived, click_all, come_back_on, feedback, five_nouns, miss, open_with,
  open_with_record, record_with_due, small_course,
}
import ../rules/classes { Link, Row }
import ../rules/starter_course { starter_course }

with test_tabs

// They're between the page's header and its bar of links, which both stay on a phone's screen.
fn expect_in_view(tab: BrowserTab, targets: [Text]) {
  wait(1s)
  (header, links) = (tab.bounding_box(css(".shell > header")), tab.bounding_box(css("nav")))
  for target in targets {
    for box in tab.bounding_boxes(target) {
      expect header.y + header.height <= box.y and box.y + box.height <= links.y
    }
  }
}

test "a verdict leaves the corrected sentence, the headline and the example in view" {
  set_time_limit(120s)
  tab = open_with(five_nouns())
  tab.resize(390, 740)
  answer_for(tab, "ikhadi", ["sa", "si"])
  expect_in_view(tab, [css(".chain"), css(".feedback h2"), css(".example")])
  tab.press("enter")
  expect tab.is_visible("Drilling the class of ikhadi")
}

test "the verdict that follows a class's question is in view" {
  set_time_limit(120s)
  tab = open_with_record(starter_course(), record_with_due(starter_course(), ["umphathi"]))
  tab.resize(390, 740)
  answer(tab, List.filled(tab.count(css(".chain input")), "wa"))
  tab.click("Class 1")
  expect feedback(tab)[0] == "Right class, wrong forms"
  expect_in_view(tab, [css(".chain"), css(".feedback h2")])
}

fn expect_question_and_tiles_in_view(tab: BrowserTab) {
  (question, tiles) = (css("h1, h3", "Which class is umphathi in?"), css(".classes button"))
  expect_in_view(tab, [question, tiles])
  boxes = tab.bounding_boxes(tiles) + [tab.bounding_box(question)]
  expect boxes.size == 14 and boxes.all(box => box.width >= 44.0)
  expect not tab.overflows_horizontally(css("html"))
}

test "a question about a class is in view with all thirteen tiles" {
  set_time_limit(120s)
  var course = small_course(arrived, ["ikhadi", "isiguli", "umphathi"])
  if each(false, true) {
    wordy = "a teacher’s very long note on this class".repeat(3)
    course.concords.rows =
      course.concords.rows.map(row => Row { ..row, prefix: wordy, holds: wordy })
  }

  tab = open_with(course)
  tab.resize(390, 740)
  miss(tab, "umphathi")
  come_back_on(tab, 2)
  answer(tab, each(["wa", "u"], ["x", "y"]))
  expect_question_and_tiles_in_view(tab)
  click_all(tab, ["Class 3", "Drill the class of umphathi"])
  expect_question_and_tiles_in_view(tab)
}

// The top and the bottom of what the bars and any alert leave of the window.
fn clear_part(tab: BrowserTab, height: Int) -> (F64, F64) {
  is_alerted = tab.count(css("[role=alert]")) > 0
  above = tab.bounding_box(css(if is_alerted { ".save-alerts" } else { ".shell > header" }))
  links = tab.bounding_box(css("nav"))
  (above.y + above.height, if links.y > above.y + above.height { links.y } else { F64(height) })
}

// The page keeps a margin round what it scrolls to.
const margin = 16.0

fn expect_verdict_in_view(tab: BrowserTab, height: Int) {
  (top, bottom) = clear_part(tab, height)
  headline = tab.bounding_box(css(".feedback h2"))
  expect top <= headline.y and headline.y + headline.height <= bottom + 0.5
  if tab.count(css(".chain .form")) == 0 { return }
  sentence = tab.bounding_box(css(".chain"))
  expect top <= sentence.y or headline.y + headline.height - sentence.y > bottom - top - margin
}

// Answers whatever is being asked, usually wrongly.
fn answer_anyhow(tab: BrowserTab, edit rng: Rng) {
  if tab.count(css(".classes")) > 0 {
    return tab.click(css(".classes button:nth-child({1 + rng.below(13)})"))
  }

  if tab.count(css(".choices")) > 0 { return tab.click(css(".choices button:first-child")) }
  if rng.below(2) == 0 and tab.count(css(".swap")) > 0 { return tab.click("Check") }
  answer(tab, List.filled(tab.count(css(".chain input")), ["wa", "li", "x"][rng.below(3)]))
}

test "in any window, each verdict's headline is in view, and the sentence too if both fit" {
  set_time_limit(5m)
  (width, height, is_full) = each(
    (390, 740, false),
    (360, 740, true),
    (320, 480, false),
    (740, 360, false),
    (1280, 600, true),
  )

  var record = record_with_due(starter_course(), ["umphathi", "imali"]), rng = random.new(width)
  record.start_drill(:form(:c5, :object))
  tab = open_with_record(starter_course(), record)
  tab.resize(width, height)
  tab.set_storage_full(is_full)
  for _ in 0..16 {
    answer_anyhow(tab, edit rng)
    expect_verdict_in_view(tab, height)
    if tab.count(css(".feedback .primary")) == 0 { continue }
    tab.press("enter")
    if rng.below(2) == 0 and tab.is_visible("Leave the drill") { tab.click("Leave the drill") }
  }
}

// The headings of the chart's columns that are wholly within it, and clear of the pinned one.
fn columns_in_view(tab: BrowserTab, chart: Str) -> List<Text> {
  wait(1s)
  (frame, boxes) = (tab.bounding_box(css(chart)), tab.bounding_boxes(css("{chart} thead th")))
  var found = List<Text>()
  for at, heading in tab.texts(css("{chart} thead th")) {
    left = if at == 0 { frame.x } else { boxes[0].x + boxes[0].width }
    if left - 1.0 <= boxes[at].x and boxes[at].x + boxes[at].width <= frame.x + frame.width + 1.0 {
      found.push(heading)
    }
  }

  found
}

const hint = "Scroll sideways for more."

test "the look-up opens on forms, and says that there's more to the side" {
  set_time_limit(120s)
  tab = open_with(five_nouns())
  tab.resize(360, 740)
  tab.click("Look up the forms")
  expect columns_in_view(tab, "dialog .forms")[..3] == ["Class", "Subject", "Negative"]
  expect tab.is_visible(hint)
}

test "an open look-up puts its forms first when the window narrows" {
  set_time_limit(120s)
  headings = css("dialog .forms thead th")
  tab = open_with(five_nouns())
  tab.resize(1280, 800)
  tab.click("Look up the forms")
  expect tab.texts(headings)[..3] == ["Class", "Prefix", "Often for"] and not tab.is_visible(hint)
  tab.resize(360, 800)
  expect columns_in_view(tab, "dialog .forms")[..3] == ["Class", "Subject", "Negative"]
  expect tab.texts(headings)[7..] == ["Prefix", "Often for"] and tab.is_visible(hint)
}

test "at any width, a chart of forms opens on forms, says if there's more, and can show it all" {
  set_time_limit(5m)
  var course = five_nouns()
  (width, is_wordy) =
    each((320, false), (360, true), (880, false), (890, true), (1280, false), (1280, true))
  if is_wordy {
    course.concords.rows =
      course.concords.rows.map(row => Row { ..row, holds: "a long note ".repeat(3) })
  }

  tab = open_with(course)
  tab.resize(width, 740)
  (control, chart) = each(("Look up the forms", "dialog .forms"), ("Progress", "main .forms"))
  tab.click(control)
  var seen = Set.of(columns_in_view(tab, chart))
  expect seen.has("Class") and Link.all.count(link => seen.has(link.title)) >= 2
  expect tab.is_visible(hint) == tab.overflows_horizontally(css(chart))
  for _ in 0..30 {
    if Link.all.all(link => seen.has(link.title)) and seen.has("Prefix") { return }
    tab.scroll_by(css(chart), 40.0, 0.0)
    for heading in columns_in_view(tab, chart) { seen.add(heading) }
  }

  panic("a column never came into view")
}
