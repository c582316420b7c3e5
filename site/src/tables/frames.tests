import test_tabs { BrowserTab, css }
import ../helpers {
  answer, arrived, arrived_text, click_all, feedback, open_at, open_with, saved_course, skip_to,
  small_course,
}

with test_tabs

fn open_frames() -> BrowserTab {
  tab = open_at(arrived, ["ikhadi", "isiguli", "imali"])
  click_all(tab, ["Tables", "Frames"])
  tab
}

fn sentence_counts(tab: BrowserTab) -> List<Text> { tab.texts(css("tbody td:nth-child(2)")) }

test "a new frame is practiced with just the nouns that were ticked" {
  tab = open_frames()
  click_all(tab, ["Approve {arrived_text}", "Add a frame"])
  tab.type("In Zulu", "Ngiya[object]bona [noun] [demonstrative].")
  tab.type("In English", "I see [this/these] [noun].")
  click_all(tab, ["Ngiyalibona ikhadi leli.", "Ngiyayibona imali le.", "Approved for practice"])

  expect tab.is_visible("Tick the sentences that make sense (2 ticked)")
  tab.click("Save")
  expect tab.is_visible("Saved. It makes 2 sentences.") and sentence_counts(tab) == ["0", "2"]
  tab.click("Practice")
  for _ in 0..10 {
    expect tab.texts(css(".swap b")).sorted() == ["ikhadi", "imali"]
    tab.click("Another sentence")
  }

  skip_to(tab, "imali")
  expect tab.is_visible("I see this money.")
  answer(tab, ["yi", "lena"])
  expect feedback(tab)[0] == "Every word agrees"
}

test "saving a frame's form untouched changes nothing, and so doesn't approve it" {
  var course = small_course(arrived, ["ikhadi", "isiguli"])
  course.frames[0].is_approved = each(false, true)
  tab = open_with(course)
  click_all(tab, ["Tables", "Frames", "Edit {arrived_text}", "Save"])
  expect tab.count(css("dialog")) == 0 and saved_course(tab) == course
}

test "a frame that loses its approval in its form leaves practice, until it's switched on" {
  tab = open_frames()
  click_all(tab, ["Edit {arrived_text}", "Approved for practice", "Save"])
  expect tab.is_visible("Saved. It won’t come up until it’s approved.")
  tab.click("Practice")
  expect tab.is_visible("There’s nothing to practice yet")
  click_all(tab, ["Tables", "Frames", "Approve {arrived_text}", "Practice"])
  expect tab.is_visible("Check")
}

test "deleting a frame asks first" {
  tab = open_frames()
  click_all(tab, ["Edit {arrived_text}", "Delete", "Cancel"])
  expect saved_course(tab)?.frames.size == 1
}

test "a frame that can't be used isn't saved, and the form says why" {
  tab = open_frames()
  tab.click("Add a frame")
  for (zulu, english, problem) in [
    ("", "", "The sentence needs [noun], just once."),
    ("[noun] [verb]fikile", "", "There’s no hole called [verb]."),
    (arrived_text, " ", "Give the sentence in English too."),
    (arrived_text, "It came.", "That frame is already in the table."),
  ] {
    tab.type("In Zulu", zulu)
    tab.type("In English", english)
    tab.click("Save")
    expect tab.texts(css("dialog [role=alert]")) == [problem]
  }

  tab.click("Discard")
  expect sentence_counts(tab) == ["3"]
}

test "a frame can be reworded, lose a noun, and be deleted" {
  tab = open_frames()
  tab.click("Edit {arrived_text}")
  tab.type("In Zulu", "[noun] [possessive]mi [subject]fikile.")
  click_all(tab, ["Imali yami ifikile.", "Save"])
  expect sentence_counts(tab) == ["2"]
  click_all(tab, ["Edit [noun] [possessive]mi [subject]fikile.", "Delete", "Delete it"])

  expect tab.is_visible("There are no frames yet.")
}
