import fields
import icons { Icon }
import extra/data_table { DataTable }
import ../rules/course { Course, Noun }
import ../rules/editing { NounEntry, approve_noun, noun_entry }
import ../store
import ./noun_form { NounForm }

data NounRow { word: Text, meaning: Text, class: Int, sentences: Int, is_approved: Bool }
NounRow is fields.Fields

fn row_of(course: Course, noun: Noun) -> NounRow {
  NounRow {
    word: noun.word,
    meaning: noun.meaning,
    class: noun.class.number,
    sentences: course.sentences_with(noun).size,
    is_approved: noun.is_approved,
  }
}

fn approve(word: Str, is_approved: Bool) {
  store.change_tables(course => approve_noun(edit course, word, is_approved))
}

pub view Nouns(course: Course) {
  var is_editing = false
  var edited: NounEntry? = none

  live columns = [
    data_table.column("word", "Noun"),
    data_table.column("meaning", "Meaning"),
    data_table.column("class", "Class", filter: true),
    data_table.column("sentences", "Sentences", searchable: false),
    data_table.column("is_approved", "Approved", searchable: false),
    data_table.actions_column("Edit"),
  ]

  live table = data_table.table(
    course.nouns.map(noun => row_of(course, noun)),
    row => row.word,
    @columns,
    default_sort: "class",
  )

  fn open(entry: NounEntry?) {
    @edited = entry
    @is_editing = true
  }

  <DataTable table={@table} label="Nouns" empty="There are no nouns yet.">
    view buttons() {
      <button class="primary" on.click={open(none)}><Icon name={icons.plus}/>"Add a noun"</button>
    }
    view cell(row, field) {
      match field {
        "word" => <b lang="zu">{row.word}</b>
        "is_approved" => <input
          type="checkbox"
          role="switch"
          aria-label="Approve {row.word}"
          checked={row.is_approved}
          on.change={approve(row.word, checked)}
        />
        "actions" => <button
          class="ghost icon small"
          aria-label="Edit {row.word}"
          on.click={open(noun_entry(course, row.word))}
        >
          <Icon name={icons.pencil}/>
        </button>
        else => "{@table.cell_text(row, field)}"
      }
    }
  </DataTable>
  if @is_editing {
    <NounForm
      key={@edited?.noun.word}
      course={course}
      opened={@edited}
      on.close={@is_editing = false}
    />
  }
}
