// A fill-in mustn't give away the recall of another form.
import test_tabs { BrowserTab, css, wait }
import ../helpers { answer, answer_for, click_all, come_back_on, feedback, five_nouns, open_with }
import ../rules/course { Course }
import ../rules/pattern { Pattern }

with test_tabs

// The words after the noun. One that has a box shows only its ending. A word's pieces are laid
// out separately, so they're read with spaces between them.
fn words(tab: BrowserTab) -> List<Text> {
  tab.texts(css(".chain .letters"))[1..].map(word => word.replace(" ", ""))
}

// She misses both of class 7's forms, and is at the first step of the possessive's drill.
fn open_drill(course: Course = five_nouns()) -> BrowserTab {
  tab = open_with(course)
  answer_for(tab, "isiguli", ["x", "y", "y"][..course.frames[0].pattern.links.size])
  click_all(tab, ["Class 7", "Drill the class 7 possessive form"])
  tab
}

fn open_both_due(course: Course = five_nouns()) -> BrowserTab {
  tab = open_drill(course)
  tab.click("Leave the drill")
  come_back_on(tab, 2)
  tab
}

test "a form that was missed today isn't due, so a drill shows it" {
  expect words(open_drill()) == ["kho", "sifikile."]
}

test "a recall hides the other form that's due, and the next shows the one that she has passed" {
  tab = open_both_due()
  expect tab.is_visible("2 due") and words(tab) == ["kho", "…fikile."]
  answer(tab, ["sa"])
  expect feedback(tab)[0] == "That’s the form" and words(tab) == ["sakho", "…fikile."]
  tab.click("Next")
  expect tab.is_visible("1 due") and words(tab) == ["sakho", "fikile."]
}

test "the drill after a missed recall hides the other form at every step" {
  tab = open_both_due()
  answer(tab, ["x"])
  expect feedback(tab)[0] == "Not that form" and words(tab)[1] == "…fikile."
  for step in ["Drill the class 7 possessive form", "Next", "Next"] {
    tab.click(step)
    expect words(tab) == ["kho", "…fikile."]
    answer(tab, ["sa"])
    expect words(tab) == ["sakho", "…fikile."]
  }
}

test "a form that Later has put off is still hidden" {
  tab = open_both_due()
  click_all(tab, ["Later", "Progress", "Drill the class 7 subject form"])
  expect words(tab) == ["…kho", "fikile."]
}

test "a form that falls due at midnight goes from the fill-in that's showing" {
  tab = open_drill()
  expect words(tab) == ["kho", "sifikile."]
  wait(15h + 1m)
  expect words(tab) == ["kho", "…fikile."]
}

test "a form that's due is hidden in every word that has it" {
  var course = five_nouns()
  course.frames[0].pattern =
    Pattern.parse("[noun] [possessive]kho [subject]fikile, [subject]lapha.")
  tab = open_both_due(course)
  answer(tab, ["sa"])
  expect words(tab) == ["sakho", "…fikile,", "…lapha."]
}

test "the same link is shown for another class, whose form isn't due" {
  tab = open_both_due()
  tab.click("Later")
  answer_for(tab, "ikhadi", ["li", "li"])
  tab.click("Drill the class 5 possessive form")
  expect words(tab) == ["kho", "lifikile."]
}
