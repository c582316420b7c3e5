import unicode
import widgets/toasts
import ../questions { confirm_loss }
import ../rules/classes { Class }
import ../rules/course { Course, Filled, Noun, english_with }
import ../rules/editing { NounEntry, noun_entry, save_noun, remove_noun }
import ../store
import ./editor { Editor, ask_to_save_over }
import ./pairings { Pairing, Pairings }

// `saved` is none for a new noun.
pub view NounForm(course: Course, saved: NounEntry?, on.close) {
  var word: Text = saved?.noun.word else ""
  var meaning: Text = saved?.noun.meaning else ""
  var class: Class? = saved?.noun.class
  var is_plural = saved?.noun.is_plural else false
  var is_approved = saved?.noun.is_approved else false
  var paired: List<Text> = saved?.paired else []
  var problem = ""

  live drafted = draft_noun(@word, @meaning, @class, @is_plural, @is_approved)

  fn save(seen: NounEntry?) {
    noun = copy @drafted else {
      @problem = "Give the noun, its meaning and its class."
      return
    }

    frames = copy @paired
    store.change_tables(tables => save_noun(edit tables, seen, noun, frames)) catch refusal {
      match refusal {
        :already_listed => @problem = "“{noun.word}” is already in the table."
        :changed_elsewhere => {
          tables = store.course else return
          latest = noun_entry(tables, seen?.noun.word else panic("a new noun can't be stale"))
          if await ask_to_save_over() { await save(latest) }
        }
      }

      return
    }

    if store.course is some(tables) and not store.status(:tables).is_unsaved {
      toasts.show(saved_notice(tables, noun))
    }

    await on.close()
  }

  action remove(noun: Noun) {
    skip if running

    if await confirm_loss("Delete {noun.word}?", accept: "Delete it") {
      store.change_tables(tables => remove_noun(edit tables, noun.word))
      await on.close()
    }
  }

  <Editor label="Noun" on.close={on.close()}>
    <form class="editor" on.submit={await save(saved)} on.input={@problem = ""}>
      <h2>
        if saved is none { "Add a noun" } else { "Edit a noun" }
      </h2>
      <div class="fields">
        <label>
          "Zulu noun" <input lang="zu" autocapitalize="none" spellcheck="false" value={edit @word}/>
        </label>
        <label>"English meaning" <input autocapitalize="none" value={edit @meaning}/></label>
        <label>
          "Its class"
          <select value={edit @class}>
            <option value="">"Choose…"</option>
            for row in course.concords.rows key row.class {
              <option value={row.class.name}>"{row.class.number}: {row.prefix}"</option>
            }
          </select>
        </label>
      </div>
      <div class="row">
        <label><input type="checkbox" checked={edit @is_plural}/>"Plural in English"</label>
        <label><input type="checkbox" checked={edit @is_approved}/>"Approved for practice"</label>
      </div>
      if @drafted is some(noun) {
        <Pairings
          legend="Tick the sentences that make sense"
          pairings={pairings_of(course, noun)}
          ticked={edit @paired}
        />
      } else {
        <p class="muted">"Fill in the noun, and you can choose its sentences here."</p>
      }
      if not @problem.is_empty() { <p class="danger" role="alert">{@problem}</p> }
      <footer>
        <button class="primary">"Save"</button>
        <button type="button" on.click={on.close()}>"Discard"</button>
        if saved?.noun is some(noun) {
          <button type="button" class="ghost danger end" on.click={remove(noun)}>"Delete"</button>
        }
      </footer>
    </form>
  </Editor>
}

fn draft_noun(word: Str, meaning: Str, class: Class?, is_plural: Bool, is_approved: Bool) -> Noun? {
  Noun {
    word: try Filled.of(unicode.trim(word)),
    meaning: try Filled.of(unicode.trim(meaning)),
    class: try class,
    is_plural,
    is_approved,
  }
}

fn pairings_of(course: Course, noun: Noun) -> List<Pairing> {
  course.frames.map(frame => Pairing {
    name: frame.pattern.text,
    zulu: frame.pattern.written_with(course.concords, noun.word, noun.class),
    english: english_with(frame.english, noun),
  })
}

fn saved_notice(course: Course, noun: Noun) -> Text {
  if not noun.is_approved { return "Saved. It won’t come up until it’s approved." }
  "Saved. It’s in {course.sentences_with(noun).size.with_noun("sentence", "sentences")}."
}
