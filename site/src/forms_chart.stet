// The table of linking forms, for the learner to read, with those that she has missed marked
// until they're learned.
import icons { Icon }
import extra/data_table
import ./rules/classes { Concords, Link, Row }
import ./rules/record { Weakness }
import ./store

fn column(field: Str, label: Str) -> data_table.Column {
  data_table.column(field, label, sortable: false)
}

// The notes on a class's nouns come before its forms, unless they would push those out of sight.
pub fn form_columns(is_narrow: Bool = false) -> List<data_table.Column> {
  class = data_table.Column { ..column("class", "Class"), cell_class: "class-number" }
  notes: List<data_table.Column> = [column("prefix", "Prefix"), column("holds", "Often for")]
  forms = Link.all.map(link => column(link.name, link.title))
  [class] + (if is_narrow { forms + notes } else { notes + forms })
}

// Whether the chart is wider than the window.
fn is_window_narrow() -> Bool { Window.matches_media("(max-width: 55rem)") }

pub view FormsChart(concords: Concords) {
  var is_narrow = is_window_narrow()

  live table =
    data_table.table(concords.rows, row => row.class.name, form_columns(is_narrow: @is_narrow))

  task follow_the_window {
    loop {
      await Window.wait_for(["resize"])
      @is_narrow = is_window_narrow()
    }
  }

  <div>
    if @is_narrow {
      <small class="more">"Scroll sideways for more."<Icon name={icons.arrow_right}/></small>
    }
    <data_table.Table table={@table} label="Linking forms" cards={false} class="forms pin-first">
      view cell(row, field) {
        if Link.from_name(field) is some(link) {
          <FormCell row={row} link={link}/>
        } else if field == "class" {
          "{row.class.number}"
        } else {
          <span class="muted" class.wraps={not @is_narrow}>{@table.cell_text(row, field)}</span>
        }
      }
    </data_table.Table>
  </div>
}

view FormCell(row: Row, link: Link) {
  weakness = Weakness.form(row.class, link)
  mistakes = store.record.count(weakness)
  standing = store.record.standing(weakness)
  tone = if standing is :mended { "right" } else { "wrong_form" }

  if mistakes == 0 or standing is :learned {
    <span lang="zu">{row.cell(link)}</span>
  } else {
    <mark class="is-{tone}">
      <span lang="zu">{row.cell(link)}</span>" "<small>"×{mistakes}"</small>
    </mark>
  }
}
