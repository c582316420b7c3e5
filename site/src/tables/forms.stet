import browser
import extra/data_table
import extra/data_table/cells { Block }
import extra/data_table/clipboard_text
import extra/data_table/grid
import ../forms_chart { form_columns }
import ../rules/classes { Concords, Row }
import ../rules/editing { save_row }
import ../rules/pasting { Misplaced, first_misplaced }
import ../store

// These let the whole grid fit on a laptop's screen.
table width_of(field: Str) -> data_table.Width {
  "class"         => 60
  "prefix"        => 108
  "holds"         => 166
  "demonstrative" => 126
  "possessive"    => 102
  else            => 86
}

fn save(changes: List<grid.Edit<Row>>) {
  store.change_tables(course => {
    for change in changes { save_row(edit course, change.before, change.after) }
  })
}

// Class is the first column. A single value fills the selected block, and more go in from its
// corner.
fn misplaced_in(pasted: Str, block: Block) -> Misplaced? {
  if block.left > 0 { return none }
  entries = match clipboard_text.read(pasted) {
    [[single]] => List.filled(block.bottom - block.top + 1, single)
    lines => lines.map(texts => texts[0])
  }

  first_misplaced(entries, block.top)
}

pub view Forms(concords: Concords) {
  var refused: Misplaced? = none

  live columns =
    form_columns().map(column => data_table.Column { ..column, width: width_of(column.field) })
  live table = data_table.table(concords.rows, row => row.class.name, @columns, is_paged: false)
  live cursor = grid.cursor(@table, can_edit: (_, field) => field != "class", on.edit: {
    @refused = none
    save(value)
  })

  // The grid doesn't pass on what's pasted over the Class column, so this hears a paste before it.
  fn check_pastes(box: HTMLElement) {
    box.on_paste(event => {
      if event.target?.as<HTMLInputElement>() is not none { return }
      pasted = event.clipboard_data?.get_data("text/plain") else return
      @refused = misplaced_in(pasted, @cursor.block else return)
      if @refused is not none {
        event.prevent_default()
        event.stop_propagation()
      }
    }, capture: true)
  }

  <p class="muted">
    "Double-click a cell to change it, or paste from a spreadsheet. Write la/lawa to accept both "
    "spellings and show the first."
  </p>
  <grid.Grid
    table={@table}
    cursor={@cursor}
    label="Linking forms"
    class="forms pin-first"
    style.max-height="44rem"
    on.mount={check_pastes(element)}
  >
    view cell(row, field) {
      if field == "class" { "{row.class.number}" } else { "{@table.cell_text(row, field)}" }
    }
  </grid.Grid>
  if @refused is some(misplaced) {
    <p class="alert danger refusal" role="alert">{misplaced.reason()}</p>
  }
}
