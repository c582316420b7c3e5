// The grid of linking forms takes a paste by position, so one that has class numbers is checked.
import unicode
import ./classes { Class }

// An entry of a paste's Class column, and the class of the row that it would land on.
pub data Misplaced { entry: Text, row: Class }

// The first entry that doesn't name its row's class, when they're pasted from the row at `top`
// down.
pub fn first_misplaced(entries: [Text], top: Size) -> Misplaced? {
  for at, entry in entries {
    // The grid itself refuses a paste that runs off its end.
    row = try Class.all.get(top + at)
    if class_named(entry) != row { return Misplaced { entry, row } }
  }

  none
}

pub fn Misplaced.reason(self) -> Text {
  pasted = match class_named(@entry) {
    some(class) => "class {class.number}"
    none if @entry.is_blank() => "a row with no class"
    none => "“{@entry}”"
  }

  "Nothing was pasted, since {pasted} would land on class {@row.number}’s row."
}

// A spreadsheet has "5" or "Class 5", and the grid copies that cell as "C5".
fn class_named(entry: Str) -> Class? {
  written = unicode.trim(entry).lower_ascii()
  Class.all.first_where(
    class => written == "{class.number}"
      or written == class.name
      or written == "class {class.number}"
  )
}

expect first_misplaced(["11", "C14", "Class 15"], 10) is none

expect first_misplaced(["11", "12", "13"], 10)?.reason()
  == "Nothing was pasted, since “12” would land on class 14’s row."

expect first_misplaced(["1", " "], 0)?.reason()
  == "Nothing was pasted, since a row with no class would land on class 2’s row."
