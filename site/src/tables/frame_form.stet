import unicode
import ../rules/classes { Link }
import ../rules/course { Course, Filled, Frame, english_with }
import ../rules/pattern { Pattern }
import ./editor { Editor, Unfinished }
import ./pairings { Pairing, Pairings }

// `opened` is none for a new frame.
pub view FrameForm(course: Course, opened: Frame?, on.close) {
  var zulu: Text = opened?.pattern.text else ""
  var english: Text = opened?.english else ""
  var is_approved = opened?.is_approved else false
  var paired: List<Text> = opened?.nouns else []

  fn draft() -> Frame {
    pattern = Pattern.parse(@zulu) catch error { fail Unfinished { problem: error.message() } }
    translation = Filled.of(unicode.trim(@english))
      else fail Unfinished { problem: "Give the sentence in English too." }
    Frame { pattern, english: translation, nouns: @paired, is_approved: @is_approved }
  }

  <Editor label="Frame" opened={opened} draft={() => draft()} on.close={on.close()}>
    <label>
      "In Zulu"
      <input
        aria-label="In Zulu"
        lang="zu"
        spellcheck="false"
        placeholder="[noun] [possessive]kho [subject]fikile."
        value={edit @zulu}
      />
      <small>
        "Use [noun] and at least two of {Link.all.map(link => "[{link.name}]").join(", ")}. "
        "A form is joined on as it is, so choose stems that begin with a consonant."
      </small>
    </label>
    <label>
      "In English"
      <input
        aria-label="In English"
        placeholder="Your [noun] [has/have] arrived."
        value={edit @english}
      />
      <small>"Use [noun], and write words that change for a plural as [is/are]."</small>
    </label>
    <label><input type="checkbox" checked={edit @is_approved}/>"Approved for practice"</label>
    if Pattern.from_stand_in(@zulu) is some(pattern) {
      <Pairings
        legend="Tick the sentences that make sense"
        pairings={pairings_of(course, pattern, @english)}
        ticked={edit @paired}
      />
    } else {
      <p class="muted">
        "Once the frame has its noun and two links, you can choose its sentences here."
      </p>
    }
  </Editor>
}

fn pairings_of(course: Course, pattern: Pattern, english: Str) -> List<Pairing> {
  course.nouns.map(noun => Pairing {
    name: noun.word,
    zulu: pattern.written_with(course.concords, noun.word, noun.class),
    english: english_with(english, noun),
  })
}
