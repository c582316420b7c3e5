import extra/data_table
import extra/data_table/grid
import ../forms_chart { form_columns }
import ../rules/classes { Concords, Row }
import ../rules/editing { save_row }
import ../store

// These let the whole grid fit on a laptop's screen.
table width_of(field: Str) -> data_table.Width {
  "class"         => 60
  "prefix"        => 108
  "holds"         => 166
  "demonstrative" => 126
  "possessive"    => 102
  else            => 86
}

fn save(changes: List<grid.Edit<Row>>) {
  store.change_tables(course => {
    for change in changes { save_row(edit course, change.before, change.after) }
  })
}

pub view Forms(concords: Concords) {
  live columns =
    form_columns().map(column => data_table.Column { ..column, width: width_of(column.field) })
  live table = data_table.table(concords.rows, row => row.class.name, @columns, is_paged: false)
  live cursor = grid.cursor(@table, can_edit: (_, field) => field != "class", on.edit: save(value))

  <p class="muted">
    "Double-click a cell to change it, or paste from a spreadsheet. Write la/lawa to accept both "
    "spellings and show the first."
  </p>
  <grid.Grid
    table={@table}
    cursor={@cursor}
    label="Linking forms"
    class="forms pin-first"
    style.max-height="44rem"
  >
    view cell(row, field) {
      if field == "class" { "{row.class.number}" } else { "{@table.cell_text(row, field)}" }
    }
  </grid.Grid>
}
