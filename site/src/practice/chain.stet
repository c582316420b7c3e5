// Draws a sentence as a chain, with a thread from the noun to each word that depends on it.
import browser
import ../rules/classes { Link }
import ../rules/pattern { Hole }
import ../rules/course { Sentence }
import ../rules/diagnosis { Answer, fits }
import ../store
import ./session { Blank }

// `answers` has one for each blank once they can be shown as right or wrong. The forms of the
// `hidden` links are left out even then.
pub view Chain(sentence: Sentence, answers: List<Answer>?, hidden: List<Link> = []) {
  words = sentence.frame.pattern.words
  first = words.find_where(word => word.hole is not none) else 0
  last = words.find_last_where(word => word.hole is not none) else 0

  <div id="chain" class="chain">
    for position, word in words key position {
      <span
        class="word"
        class.from-left={first < position <= last}
        class.to-right={first <= position < last}
      >
        <span class="letters" lang="zu">
          {word.before}
          <Filling sentence={sentence} position={position} answers={answers} hidden={hidden}/>
          {word.after}
        </span>
        match word.hole {
          some(:noun) => <span class="tag head">"noun"</span>
          some(:link(link)) => <span class="tag">{link.name}</span>
          none => {}
        }
      </span>
    }
  </div>
  <p class="translation">{sentence.english()}</p>
}

view Filling(sentence: Sentence, position: Size, answers: List<Answer>?, hidden: List<Link>) {
  concords = store.concords else return
  word = sentence.frame.pattern.words[position]
  right = word.filling(concords, sentence.noun.word, sentence.noun.class)
  found = session.blanks.find_where(blank => blank.position == position)
  is_hidden = word.link() is some(link) and hidden.has(link)
  is_asked = session.blanks.any(blank => blank.word.hole == word.hole)

  if found is some(index) {
    if answers?.get(index) is some(answer) {
      if fits(concords, sentence.noun.class, answer) {
        <b class="form right">{word.cased(answer.spelling)}</b>
      } else {
        <span class="corrected"><del>{answer.spelling}</del><ins class="form">{right}</ins></span>
      }
    } else {
      <BlankField
        blank={session.blanks[index]}
        next={session.blanks.get(index + 1)?.position}
        is_first={index == 0}
      />
    }
  } else if is_hidden or (is_asked and answers is none) {
    // This word would give away a recall that's due, or the form that's being asked for.
    <span class="muted">"…"</span>
  } else if word.hole is not none {
    <b class={if word.hole == Hole.noun { "noun" } else { "given" }}>
      {right}
    </b>
  }
}

// Enter goes on to the next blank, and checks the sentence from the last one. `on.keydown.enter`
// wouldn't hear it with Shift held, and the browser would then hand the sentence in.
view BlankField(blank: Blank, next: Size?, is_first: Bool) {
  link = blank.word.link() else return

  <input
    id="blank-{blank.position}"
    aria-label="{link.title} form in {blank.word.before}…{blank.word.after}"
    aria-invalid={session.unreadable == blank.position}
    autofocus={is_first}
    autocomplete="off"
    autocapitalize="none"
    spellcheck="false"
    maxlength="40"
    readonly={session.mark is not none}
    style.width="{max(2, blank.typed.size) + 1}ch"
    value={blank.typed}
    on.input={session.type_in(blank.position, value)}
    on.focus={select_blank(blank.position)}
    on.keydown={
      if event.key != "Enter" { return }
      if event.repeat {
        event.prevent_default()
      } else if next is some(position) {
        event.prevent_default()
        Window.focus("blank-{position}")
      }
    }
  />
}

// The old form is selected, so that typing replaces it.
fn select_blank(position: Size) {
  if document.get_element_by_id("blank-{position}")?.as<HTMLInputElement>() is some(field) {
    field.select()
  }
}
