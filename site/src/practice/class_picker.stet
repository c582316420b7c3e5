import ../rules/classes { Class }
import ../store
import ./single_click { SingleClickButton }

// A tile for each class. The focus starts on the group, so that a stray Enter doesn't choose one.
pub view ClassPicker(label: Str, on.pick: Class) {
  concords = store.concords else return

  <div class="classes" role="group" aria-label={label} tabindex="-1" autofocus>
    for row in concords.rows key row.class {
      <SingleClickButton
        type="button"
        class="tile"
        aria-label="Class {row.class.number}"
        on.press={on.pick(row.class)}
      >
        <b>"{row.class.number}"</b>
        <span lang="zu">{row.prefix}</span>
        <small>{row.holds}</small>
      </SingleClickButton>
    }
  </div>
}
