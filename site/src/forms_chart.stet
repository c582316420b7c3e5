// The table of linking forms, for the learner to read, with those that she has missed marked
// until they're learned.
import extra/data_table
import ./rules/classes { Concords, Link, Row }
import ./rules/record { Weakness }
import ./store

fn column(field: Str, label: Str) -> data_table.Column {
  data_table.column(field, label, sortable: false)
}

pub fn form_columns() -> List<data_table.Column> {
  class = data_table.Column { ..column("class", "Class"), cell_class: "class-number" }
  about_nouns: List<data_table.Column> = [
    class,
    column("prefix", "Prefix"),
    column("holds", "Often for"),
  ]
  about_nouns + Link.all.map(link => column(link.name, link.title))
}

pub view FormsChart(concords: Concords) {
  live table = data_table.table(concords.rows, row => row.class.name, form_columns())

  <data_table.Table table={@table} label="Linking forms" cards={false} class="forms pin-first">
    view cell(row, field) {
      if Link.from_name(field) is some(link) {
        <FormCell row={row} link={link}/>
      } else if field == "class" {
        "{row.class.number}"
      } else {
        <span class="muted">{@table.cell_text(row, field)}</span>
      }
    }
  </data_table.Table>
}

view FormCell(row: Row, link: Link) {
  weakness = Weakness.form(row.class, link)
  mistakes = store.record.count(weakness)
  standing = store.record.standing(weakness)
  tone = if standing is :mended { "right" } else { "wrong_form" }

  if mistakes == 0 or standing is :learned {
    <span lang="zu">{row.cell(link)}</span>
  } else {
    <mark class="is-{tone}">
      <span lang="zu">{row.cell(link)}</span>" "<small>"×{mistakes}"</small>
    </mark>
  }
}
