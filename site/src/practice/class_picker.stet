import ../rules/classes { Class }
import ../store

// A tile for each class. The focus starts on the group, so that a stray Enter doesn't choose one.
// Nor does the second half of a double click on the button that was here before.
pub view ClassPicker(label: Str, on.pick: Class) {
  concords = store.concords else return

  <div class="classes" role="group" aria-label={label} tabindex="-1" autofocus>
    for row in concords.rows key row.class {
      <button
        type="button"
        aria-label="Class {row.class.number}"
        on.click={if event.click_count <= 1 { on.pick(row.class) }}
      >
        <b>"{row.class.number}"</b>
        <span lang="zu">{row.prefix}</span>
        <small>{row.holds}</small>
      </button>
    }
  </div>
}
