import random { Rng }
import test_tabs { BrowserTab, css }
import extra/data_table/clipboard_text
import ../helpers {
  answer_for, click_all, feedback, five_nouns, open_tables, open_with, saved_course,
}
import ../rules/classes { Class, Link }

with test_tabs

fn change_cell(text: Str, typed: Str) -> BrowserTab {
  tab = open_tables(["Linking forms"])
  tab.double_click(css("td", text))
  tab.type(css("td input"), typed)
  tab.press("enter")
  tab
}

test "a form that the teacher makes shared is no longer evidence for one class" {
  // Class 11's subject is lu, so only its possessive comes to be shared with class 5.
  tab = change_cell("lwa", "lwa/la")
  tab.click("Practice")
  answer_for(tab, "ikhadi", ["la", "si"])
  expect feedback(tab)[0] == "Something doesn’t agree"
}

test "a changed form is the one that's marked right" {
  tab = change_cell("sa", "se")
  tab.reload()
  tab.click("Practice")
  answer_for(tab, "isiguli", ["sa", "si"])
  expect tab.texts(css(".chain ins")) == ["se"]
}

test "a paste from a spreadsheet changes every row that it covers" {
  tab = open_tables(["Linking forms", css("td", "lolu")])
  tab.paste(css(":focus"), "lolo\nlobo")
  concords = saved_course(tab)?.concords else panic("the tables were saved")
  expect concords.rows[10..].map(row => Text(row.demonstrative)) == ["lolo", "lobo", "lokhu"]
}

test "a cell that isn't a form is refused, with the reason" {
  tab = change_cell("lwa", "lwa-")
  expect tab.has_text(css("main"), "must be small letters, with / between spellings")
  tab.reload()
  tab.click("Linking forms")
  expect tab.count(css("td", text: "lwa")) == 1
}

fn open_grid() -> BrowserTab {
  tab = open_with(five_nouns())
  click_all(tab, ["Tables", "Linking forms"])
  tab
}

// Columns count from 0, which is Class.
fn cell(class: Class, column: Int) -> Text {
  css("tbody tr[aria-rowindex='{Int(class) + 2}'] td:nth-child({column + 1})")
}

fn paste_at(tab: BrowserTab, class: Class, column: Int, text: Str) {
  tab.click(cell(class, column))
  tab.paste(css(":focus"), text)
}

fn saved_rows(tab: BrowserTab) -> List<Row> {
  saved_course(tab)?.concords.rows else panic("the tables were saved")
}

// A class's whole row, with its number, as a spreadsheet has it. Only its note isn't the starter's.
fn whole_row(class: Class) -> Text {
  row = five_nouns().concords.row(class)
  forms = Link.all.map(link => Text(row.cell(link)))
  "{class.number}\t{row.prefix}\tpasted\t{forms.join("\t")}"
}

fn refusal(tab: BrowserTab) -> List<Text> { tab.texts(css("[role=tabpanel] [role=alert]")) }

test "a sheet that skips a class is refused, and one that doesn't is taken" {
  tab = open_grid()
  paste_at(tab, :c1, 0, [Class.c1, :c2, :c5, :c6, :c7, :c8].map(whole_row).join("\n"))
  expect saved_rows(tab) == five_nouns().concords.rows
  expect refusal(tab) == ["Nothing was pasted, since class 5 would land on class 3’s row."]

  paste_at(tab, :c5, 0, "{whole_row(:c5)}\r\n{whole_row(:c6)}\r\n")
  expect refusal(tab).is_empty()
    and saved_rows(tab) == five_nouns().concords.rows
      .map(row => if row.class is :c5 | :c6 { Row { ..row, holds: "pasted" } } else { row })
}

test "a refusal goes when she next changes a cell" {
  tab = open_grid()
  paste_at(tab, :c1, 0, whole_row(:c5))
  expect refusal(tab) == ["Nothing was pasted, since class 5 would land on class 1’s row."]
  tab.double_click(css("td", "lolu"))
  tab.type(css("td input"), "lolo")
  tab.press("enter")
  expect refusal(tab).is_empty()
  expect saved_rows(tab) == five_nouns().concords.rows
    .map(row => if row.class is :c11 { Row { ..row, demonstrative: "lolo" } } else { row })
}

test "rows that are copied from the grid go back only where they came from" {
  tab = open_grid()
  tab.click(cell(:c5, 0))
  for key in ["shift+down", "shift+end", "ctrl+c"] { tab.press(key) }
  copied = tab.copied() else panic("the rows were copied")
  expect clipboard_text.read(copied).map(texts => texts[0]) == ["C5", "C6"]

  paste_at(tab, :c7, 0, copied)
  expect saved_rows(tab) == five_nouns().concords.rows
  expect refusal(tab) == ["Nothing was pasted, since class 5 would land on class 7’s row."]

  paste_at(tab, :c5, 0, copied.replace("leli", "lelo"))
  expect refusal(tab).is_empty() and saved_rows(tab)[4].demonstrative == "lelo"
}

test "one class number isn't spread over the rows that are selected" {
  tab = open_grid()
  tab.click(cell(:c5, 0))
  for key in ["shift+down", "shift+right"] { tab.press(key) }
  tab.paste(css(":focus"), "5")
  expect saved_rows(tab) == five_nouns().concords.rows
  expect refusal(tab) == ["Nothing was pasted, since class 5 would land on class 6’s row."]
}

// What a sheet may have in its Class column for a row that lands on `class`, and the class that it
// names. Most are right, so that a paste of several rows often is.
fn drawn_entry(class: Class, edit rng: Rng) -> (Text, Class?) {
  named = if rng.below(5) == 0 { Class.all[rng.below(Class.all.size)] } else { class }
  match rng.below(12) {
    0 => ("", none)
    1 => ("{class.number}x", none)
    2 | 3 => ("C{named.number}", named)
    4 => (" class {named.number} ", named)
    else => ("{named.number}", named)
  }
}

test "however it's selected, a pasted row that names its class changes no other" {
  set_time_limit(5m)
  tab = open_grid()
  var rng = random.new(each(0..4))
  for turn in 0..20 {
    (height, left) = (1 + rng.below(3), if rng.below(4) == 0 { 1 } else { 0 })
    top = rng.below(Class.all.size - height + 1)
    var expected = saved_rows(tab), lines = List<Text>(), is_refused = false
    for at in top..top + height {
      (entry, named) = drawn_entry(Class.all[at], edit rng)
      lines.push("{entry}\tpaste {turn}")
      if left == 0 {
        expected[at].prefix = "paste {turn}"
        is_refused = is_refused or named != Class.all[at]
      } else {
        (expected[at].prefix, expected[at].holds) = (entry, "paste {turn}")
      }
    }

    // She may have selected back to the corner, so that it isn't the cell that she began at.
    if rng.below(2) == 0 {
      tab.click(cell(Class.all[top], left))
    } else {
      tab.click(cell(Class.all[top + height - 1], left + 1))
      for key in ["shift+left"] + List.filled(height - 1, "shift+up") { tab.press(key) }
    }

    before = saved_rows(tab)
    tab.paste(css(":focus"), lines.join("\n"))
    expect saved_rows(tab) == (if is_refused { before } else { expected })
    expect refusal(tab).is_empty() != is_refused
  }
}
