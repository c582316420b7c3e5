// The table of linking forms, for the learner to read, with the ones that she has missed marked.
import extra/data_table
import ./rules/classes { Link, Row }
import ./rules/record { Weakness }
import ./store

pub fn form_columns() -> List<data_table.Column> {
  about_nouns: List<data_table.Column> = [
    data_table.column("class", "Class", sortable: false, cell_class: "class-number"),
    data_table.column("prefix", "Prefix", sortable: false),
    data_table.column("holds", "Often for", sortable: false),
  ]

  about_nouns + Link.all.map(link => data_table.column(link.name, link.title, sortable: false))
}

pub view FormsChart() {
  live table = data_table.table(store.concords.rows, row => row.class.name, form_columns())

  <data_table.Table table={@table} label="Linking forms" cards={false} class="forms pin-first">
    view cell(row, field) {
      if Link.from_name(field) is some(link) {
        <FormCell row={row} link={link}/>
      } else if field == "class" {
        "{row.class.number}"
      } else {
        <span class="muted">{@table.cell_text(row, field)}</span>
      }
    }
  </data_table.Table>
}

view FormCell(row: Row, link: Link) {
  weakness = Weakness.form(row.class, link)
  mistakes = store.record.count(weakness)
  tone = if store.record.mended.has(weakness) { "right" } else { "wrong_form" }

  if mistakes == 0 {
    <span lang="zu">{row.cell(link)}</span>
  } else {
    <mark class="is-{tone}">
      <span lang="zu">{row.cell(link)}</span>" "<small>"missed {mistakes}×"</small>
    </mark>
  }
}
