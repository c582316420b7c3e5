// No exercise gives away the class of a noun whose recall is due, if it can help it.
import test_tabs { BrowserTab, css }
import ../helpers { answer, click_all, five_nouns, open_with_record, record_with_due }

with test_tabs

fn open_due(words: [Str]) -> BrowserTab {
  open_with_record(five_nouns(), record_with_due(five_nouns(), words))
}

// The nouns that its swap starts from, over many reloads.
fn starts_of_recall(tab: BrowserTab, word: Str) -> List<Text> {
  var starts = Set<Text>()
  for _ in 0..20 {
    expect tab.is_visible("Recall 1 of 3: the class of {word}")
    starts.add(tab.texts(css(".swap .old b"))[0])
    tab.reload()
  }

  starts.keys().sorted()
}

test "a recall doesn't start from another noun that's due, and nor does the round after Later" {
  set_time_limit(120s)
  tab = open_due(["ikhadi", "isicelo"])
  expect starts_of_recall(tab, "ikhadi") == ["isiguli", "ucingo"]
  tab.click("Later")
  var new_nouns = Set<Text>()
  for _ in 0..40 {
    [old_noun, new_noun] = tab.texts(css(".swap b")) else panic("a swap has two nouns")
    expect old_noun != "ikhadi" and old_noun != "isicelo"
    new_nouns.add(new_noun)
    tab.click("Another sentence")
  }

  expect new_nouns.size == 5
}

test "if every noun is due, a recall is still a sentence" {
  set_time_limit(120s)
  tab = open_due(["ikhadi", "iphasela", "isicelo", "isiguli", "ucingo"])
  expect starts_of_recall(tab, "ikhadi") == ["isicelo", "isiguli", "ucingo"]
}

test "a drill asks for the class if the only classmate is due" {
  tab = open_due(["ikhadi", "iphasela"])
  answer(tab, ["lwa", "lu"])
  always(
    () => not tab.screen().lower_ascii().contains("iphasela"),
    () => {
      tab.click("Drill the class of ikhadi")
      expect tab.is_visible("Which class is ikhadi in?")
      click_all(tab, ["Class 5", "Next"])
      answer(tab, ["la", "li"])
      click_all(tab, ["Next", "Class 5"])
    },
  )

  tab.click("Next")
  expect tab.is_visible("Recall 1 of 3: the class of iphasela")
}

test "a form's drill keeps to the noun that isn't due" {
  tab = open_due(["isiguli", "isicelo"])
  answer(tab, ["sa", "x"])
  tab.click("Drill the class 7 subject form")
  for _ in 0..3 {
    expect tab.texts(css(".chain .noun")) == ["Isiguli"]
    answer(tab, ["si"])
    tab.click("Next")
  }

  expect tab.is_visible("Recall 1 of 3: the class of isicelo")
}
