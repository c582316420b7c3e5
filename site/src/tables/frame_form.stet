import unicode
import widgets/toasts
import ../questions { confirm_loss }
import ../rules/classes { Link }
import ../rules/course { Course, Filled, Frame, english_with }
import ../rules/editing { save_frame, remove_frame }
import ../rules/pattern { Pattern }
import ../store
import ./editor { Editor, ask_to_save_over }
import ./pairings { Pairing, Pairings }

// `saved` is none for a new frame.
pub view FrameForm(course: Course, saved: Frame?, on.close) {
  var zulu: Text = saved?.pattern.text else ""
  var english: Text = saved?.english else ""
  var is_approved = saved?.is_approved else false
  var paired: List<Text> = saved?.nouns else []
  var problem = ""

  fn save(seen: Frame?) {
    pattern = Pattern.parse(@zulu) catch error {
      @problem = error.message()
      return
    }

    translation = Filled.of(unicode.trim(@english)) else {
      @problem = "Give the sentence in English too."
      return
    }

    frame = Frame { pattern, english: translation, nouns: @paired, is_approved: @is_approved }
    store.change_tables(tables => save_frame(edit tables, seen, frame)) catch refusal {
      match refusal {
        :already_listed => @problem = "That frame is already in the table."
        :changed_elsewhere => {
          tables = store.course else return
          latest = tables.frame(seen?.pattern.text else panic("a new frame can't be stale"))
          if await ask_to_save_over() { await save(latest) }
        }
      }

      return
    }

    if store.course is some(tables) and not store.status(:tables).is_unsaved {
      toasts.show(saved_notice(tables, frame))
    }

    await on.close()
  }

  action remove(text: Text) {
    skip if running

    if await confirm_loss("Delete this frame?", text, accept: "Delete it") {
      store.change_tables(tables => remove_frame(edit tables, text))
      await on.close()
    }
  }

  <Editor label="Frame" on.close={on.close()}>
    <form class="editor" on.submit={await save(saved)} on.input={@problem = ""}>
      <h2>
        if saved is none { "Add a frame" } else { "Edit a frame" }
      </h2>
      <label>
        "In Zulu"
        <input
          aria-label="In Zulu"
          lang="zu"
          spellcheck="false"
          placeholder="[noun] [possessive]kho [subject]fikile."
          value={edit @zulu}
        />
        <small>
          "Use [noun] and at least two of {Link.all.map(link => "[{link.name}]").join(", ")}. "
          "A form is joined on as it is, so choose stems that begin with a consonant."
        </small>
      </label>
      <label>
        "In English"
        <input
          aria-label="In English"
          placeholder="Your [noun] [has/have] arrived."
          value={edit @english}
        />
        <small>"Use [noun], and write words that change for a plural as [is/are]."</small>
      </label>
      <label><input type="checkbox" checked={edit @is_approved}/>"Approved for practice"</label>
      if Pattern.from_stand_in(@zulu) is some(pattern) {
        <Pairings
          legend="Tick the sentences that make sense"
          pairings={pairings_of(course, pattern, @english)}
          ticked={edit @paired}
        />
      } else {
        <p class="muted">
          "Once the frame has its noun and two links, you can choose its sentences here."
        </p>
      }
      if not @problem.is_empty() { <p class="danger" role="alert">{@problem}</p> }
      <footer>
        <button class="primary">"Save"</button>
        <button type="button" on.click={on.close()}>"Discard"</button>
        if saved is some(frame) {
          <button type="button" class="ghost danger end" on.click={remove(frame.pattern.text)}>
            "Delete"
          </button>
        }
      </footer>
    </form>
  </Editor>
}

fn pairings_of(course: Course, pattern: Pattern, english: Str) -> List<Pairing> {
  course.nouns.map(noun => Pairing {
    name: noun.word,
    zulu: pattern.written_with(course.concords, noun.word, noun.class),
    english: english_with(english, noun),
  })
}

fn saved_notice(course: Course, frame: Frame) -> Text {
  if not frame.is_approved { return "Saved. It won’t come up until it’s approved." }
  "Saved. It makes {course.sentences_in(frame).size.with_noun("sentence", "sentences")}."
}
