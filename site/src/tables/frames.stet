import fields
import icons { Icon }
import extra/data_table { DataTable }
import ../rules/course { Course, Frame }
import ../rules/editing { approve_frame }
import ../store
import ./frame_form { FrameForm }

data FrameRow { zulu: Text, english: Text, sentences: Int, is_approved: Bool }
FrameRow is fields.Fields

fn row_of(course: Course, frame: Frame) -> FrameRow {
  FrameRow {
    zulu: frame.pattern.text,
    english: frame.english,
    sentences: course.sentences_in(frame).size,
    is_approved: frame.is_approved,
  }
}

fn approve(text: Str, is_approved: Bool) {
  store.change_tables(course => approve_frame(edit course, text, is_approved))
}

pub view Frames(course: Course) {
  var is_editing = false
  var edited: Frame? = none

  live columns = [
    data_table.column("zulu", "Frame", cell_class: "wrap", also_shows: ["english"]),
    data_table.column("sentences", "Sentences", searchable: false),
    data_table.column("is_approved", "Approved", searchable: false),
    data_table.actions_column("Edit"),
  ]

  live table =
    data_table.table(course.frames.map(frame => row_of(course, frame)), row => row.zulu, @columns)

  fn open(frame: Frame?) {
    @edited = frame
    @is_editing = true
  }

  <DataTable table={@table} label="Frames" empty="There are no frames yet.">
    view buttons() {
      <button class="primary" on.click={open(none)}><Icon name={icons.plus}/>"Add a frame"</button>
    }
    view cell(row, field) {
      match field {
        "zulu" => <FrameText zulu={row.zulu} english={row.english}/>
        "is_approved" => <input
          type="checkbox"
          role="switch"
          aria-label="Approve {row.zulu}"
          checked={row.is_approved}
          on.change={approve(row.zulu, checked)}
        />
        "actions" => <button
          class="ghost icon small"
          aria-label="Edit {row.zulu}"
          on.click={open(course.frame(row.zulu))}
        >
          <Icon name={icons.pencil}/>
        </button>
        else => "{@table.cell_text(row, field)}"
      }
    }
  </DataTable>
  if @is_editing {
    <FrameForm
      key={@edited?.pattern.text}
      course={course}
      opened={@edited}
      on.close={@is_editing = false}
    />
  }
}

view FrameText(zulu: Str, english: Str) {
  frame = store.course?.frame(zulu) else return

  <div class="frame">
    <span lang="zu">
      for position, word in frame.pattern.words key position {
        if position > 0 { " " }
        {word.before}
        if word.hole is not none { <span class="hole">{word.link()?.name else "noun"}</span> }
        {word.after}
      }
    </span>
    <small class="muted">{english}</small>
  </div>
}
