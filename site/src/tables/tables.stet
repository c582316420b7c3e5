// The teacher's screen.
import widgets/tabs
import ../rules/course { Course }
import ../store
import ./forms { Forms }
import ./frames { Frames }
import ./nouns { Nouns }
import ./sharing { Sharing }

table Part | title: Str {
  nouns    | "Nouns"
  frames   | "Frames"
  forms    | "Linking forms"
}

pub view Tables() {
  <title>"Tables · Zulu Agreement Chains"</title>
  <header>
    <hgroup>
      <h1>"The teacher’s tables"</h1>
      <p>
        "A sentence comes up only if its noun and its frame are approved, and ticked as a pair."
      </p>
    </hgroup>
    <Sharing/>
  </header>
  <p class="alert warning">
    "A fluent speaker hasn’t checked the starter tables, so please read them before you teach with them."
  </p>
  if store.course is some(course) {
    <Parts course={course}/>
  } else {
    <div class="panel muted">
      "There’s nothing to edit until you open a file or restore the starter."
    </div>
  }
}

view Parts(course: Course) {
  var part = Part.nouns

  <div class="panel">
    <tabs.Tabs
      id="tables"
      aria-label="Tables to edit"
      items={Part.all}
      selected={@part}
      on.select={@part = value}
    >
      view label(item) { {item.title} }
    </tabs.Tabs>
    <tabs.Panel id="tables">
      match @part {
        :nouns => <Nouns course={course}/>
        :frames => <Frames course={course}/>
        :forms => <Forms concords={course.concords}/>
      }
    </tabs.Panel>
  </div>
}
