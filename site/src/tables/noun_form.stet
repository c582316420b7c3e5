import unicode
import ../rules/classes { Class }
import ../rules/course { Course, Filled, Noun, english_with }
import ../rules/editing { NounEntry }
import ./editor { Editor, Unfinished }
import ./pairings { Pairing, Pairings }

// `opened` is none for a new noun.
pub view NounForm(course: Course, opened: NounEntry?, on.close) {
  var word: Text = opened?.noun.word else ""
  var meaning: Text = opened?.noun.meaning else ""
  var class: Class? = opened?.noun.class
  var is_plural = opened?.noun.is_plural else false
  var is_approved = opened?.noun.is_approved else false
  var paired: List<Text> = opened?.paired else []

  live typed_noun = noun_from(@word, @meaning, @class, @is_plural, @is_approved)

  fn draft() -> NounEntry {
    noun = copy @typed_noun
      else fail Unfinished { problem: "Give the noun, its meaning and its class." }
    NounEntry { noun, paired: @paired }
  }

  <Editor label="Noun" opened={opened} draft={() => draft()} on.close={on.close()}>
    <div class="fields">
      <label>
        "Zulu noun" <input lang="zu" autocapitalize="none" spellcheck="false" value={edit @word}/>
      </label>
      <label>"English meaning" <input autocapitalize="none" value={edit @meaning}/></label>
      <label>
        "Its class"
        <select value={edit @class}>
          <option value="">"Choose…"</option>
          for row in course.concords.rows key row.class {
            <option value={row.class.name}>"{row.class.number}: {row.prefix}"</option>
          }
        </select>
      </label>
    </div>
    <div class="row">
      <label><input type="checkbox" checked={edit @is_plural}/>"Plural in English"</label>
      <label><input type="checkbox" checked={edit @is_approved}/>"Approved for practice"</label>
    </div>
    if @typed_noun is some(noun) {
      <Pairings
        legend="Tick the sentences that make sense"
        pairings={pairings_of(course, noun)}
        ticked={edit @paired}
      />
    } else {
      <p class="muted">"Fill in the noun, and you can choose its sentences here."</p>
    }
  </Editor>
}

fn noun_from(word: Str, meaning: Str, class: Class?, is_plural: Bool, is_approved: Bool) -> Noun? {
  Noun {
    word: try Filled.of(unicode.trim(word)),
    meaning: try Filled.of(unicode.trim(meaning)),
    class: try class,
    is_plural,
    is_approved,
  }
}

fn pairings_of(course: Course, noun: Noun) -> List<Pairing> {
  course.frames.map(frame => Pairing {
    name: frame.pattern.text,
    zulu: frame.pattern.written_with(course.concords, noun.word, noun.class),
    english: english_with(frame.english, noun),
  })
}
