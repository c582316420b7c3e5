import test_tabs { css, open_tab }
import ../helpers {
  arrived, click_all, open_tables, open_tables_file, open_with, saved_course, small_course,
}
import ../rules/classes { Row }

with test_tabs

test "a teacher's file gives an agent the same tables, once she agrees" {
  teacher = open_tables(["Save to a file"])
  agent = open_tab("/?screen=tables", browser: "agent")
  open_tables_file(agent, teacher.downloads()[0].body)
  expect agent.is_visible(
    "They have 2 nouns and 1 frame, and take the place of all three tables here."
  )
  agent.click("Cancel")
  expect agent.is_disabled("Restore the starter")
  open_tables_file(agent, teacher.downloads()[0].body)
  agent.click("Replace the tables")
  expect agent.texts(css("tbody b")) == ["ikhadi", "isiguli"]
  agent.click("Practice")
  expect agent.texts(css(".swap b")).sorted() == ["ikhadi", "isiguli"]
}

test "the file carries the teacher's own forms, and what she hasn't approved stays so" {
  var course = small_course(arrived, ["ikhadi", "isiguli"])
  course.concords = course.concords.with_row(Row { ..course.concords.row(:c7), possessive: "se" })
  course.nouns[0].is_approved = false
  course.frames[0].is_approved = false
  teacher = open_with(course)
  click_all(teacher, ["Tables", "Save to a file"])
  agent = open_tab("/?screen=tables", browser: "agent")
  open_tables_file(agent, teacher.downloads()[0].body)
  agent.click("Replace the tables")
  expect saved_course(agent) == course
}

test "a file that isn't tables changes nothing" {
  tab = open_tables()
  open_tables_file(tab, each("", "hello", `{"nouns":[]}`).bytes)
  expect tab.has_text(css(".toast"), "That isn’t a file of tables, so nothing has changed.")
  expect tab.texts(css("tbody b")) == ["ikhadi", "isiguli"]
}

test "the starter tables can be restored" {
  tab = open_tables(["Restore the starter", "Replace the tables"])
  expect tab.texts(css("tbody b"))[0] == "umphathi" and tab.is_disabled("Restore the starter")
}

test "saved tables that can't be read aren't replaced by the starter in silence" {
  tab = open_tab("/")
  tab.store(:local, "tables", "damaged")
  expect tab.has_text(css("main [role=alert]"), "The saved tables couldn’t be read")
}
