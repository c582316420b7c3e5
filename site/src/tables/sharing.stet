// There's no server, so a teacher hands her tables to the agents as a file.
import browser
import icons { Icon }
import json
import uploads
import widgets/dialog
import widgets/toasts
import ../rules/course { Course }
import ../rules/starter_course { starter_course }
import ../store

fn download() {
  store.catch_up(:tables)
  course = store.course else return
  Files.download(File([json.pretty(json.encode(course))], "zulu-tables.json"))
}

action open_file(file: File) {
  skip if running

  text = await Files.read_text(file) else ""
  course = json.decode<Course>(text) catch error {
    toasts.show(
      "That isn’t a file of tables, so nothing has changed. ({error})",
      kind: :error,
      duration: 0s,
    )
    return
  }

  await ask_to_replace("Use the tables in this file?", course)
}

action restore_starter() {
  skip if running

  await ask_to_replace("Go back to the starter tables?", starter_course())
}

fn ask_to_replace(question: Str, course: Course) {
  nouns = course.nouns.size.with_noun("noun", "nouns")
  frames = course.frames.size.with_noun("frame", "frames")
  detail = "They have {nouns} and {frames}, and take the place of all three tables here."
  if await dialog.confirm(question, detail, accept: "Replace the tables", is_destructive: true) {
    if not store.replace_tables(course) {
      toasts.show(
        "Those tables couldn’t be saved in this browser, so practice is still paused.",
        kind: :error,
        duration: 0s,
      )
    }
  }
}

pub view Sharing() {
  <div class="row">
    if store.course is not none {
      <button on.click={download()}><Icon name={icons.download}/>"Save to a file"</button>
    }
    <uploads.FileButton
      accept=".json,application/json"
      multiple={false}
      on.files={for file in value { open_file(file) }}
    >
      <Icon name={icons.folder_open}/>
      "Open a file"
    </uploads.FileButton>
    <button class="ghost" disabled={store.course == starter_course()} on.click={restore_starter()}>
      "Restore the starter"
    </button>
  </div>
}
