// The exercises that drill or recall one weakness.
import ../calendar
import ../recall_status { recall_status }
import ../rules/classes { Link }
import ../rules/course { Noun, Sentence }
import ../rules/diagnosis { Answer }
import ../rules/explanation { explain_class, explain_form, name_of }
import ../rules/recalls { links_to_hide }
import ../rules/record { Weakness, drill_steps }
import ../rules/rounds { Outcome }
import ../rules/schedule { recalls_to_learn }
import ../store
import ./chain { Chain }
import ./class_picker { ClassPicker }
import ./feedback { Feedback }
import ./repair { CheckRow }
import ./session
import ./single_click { SingleClickButton }

pub view DrillBar(weakness: Weakness) {
  is_finished = not store.record.is_drilling(weakness)
  steps_done = if is_finished { drill_steps } else { store.record.drill?.steps_done else 0 }

  <div
    class="drill-bar"
    class.is-wrong_class={weakness is :noun(_, _)}
    class.is-wrong_form={weakness is :form(_, _)}
  >
    <strong>"{if is_finished { "Mended" } else { "Drilling" }} {name_of(weakness)}"</strong>
    <span class="row is-right">
      for step in 0..drill_steps {
        <span class="bead" class.hollow={step >= steps_done}></span>
      }
      <small>"{steps_done} of {drill_steps} in a row"</small>
    </span>
    if not is_finished {
      <button class="ghost small" on.click={session.leave_drill()}>"Leave the drill"</button>
    }
  </div>
}

pub view RecallBar(weakness: Weakness, number: Int) {
  <div class="recall-bar is-unclear">
    <strong>"Recall {number} of {recalls_to_learn}: {name_of(weakness)}"</strong>
    if not session.is_recall_unanswered {
      <small>{recall_status(store.record.schedule(weakness), true)}</small>
    }
    <small>"{session.due_recalls.size} due"</small>
    if session.is_recall_unanswered {
      <SingleClickButton class="small" on.press={session.put_off_recalls()}>
        "Later"
      </SingleClickButton>
    }
  </div>
}

pub view FillIn(sentence: Sentence, link: Link) {
  live answers: List<Answer>? = if session.mark is some(:form(answer, _)) { [answer] } else { none }
  live hidden = links_to_hide(store.record, sentence, link, calendar.today)
  concords = store.concords else return
  class = sentence.noun.class

  <form class="work" on.submit={session.check()}>
    <h1>"This noun is in class {class.number}. Fill in its {link.name} form."</h1>
    <Chain sentence={sentence} answers={@answers} hidden={@hidden}/>
    if session.mark is none { <CheckRow/> }
  </form>
  if session.mark is some(:form(answer, is_right)) {
    outcome = if is_right { Outcome.right } else { :wrong_form }
    <Feedback outcome={outcome} explanation={explain_form(concords, class, answer)}/>
  }
}

pub view PickClassmate(noun: Noun, choices: List<Noun>) {
  question = "Which of these is in the same class as {noun.word}?"

  <NounQuestion noun={noun} question={question}>
    <div class="choices" role="group" aria-label={question} tabindex="-1" autofocus>
      for choice in choices {
        <SingleClickButton
          class="choice"
          aria-label={choice.word}
          disabled={session.mark is not none}
          class.classmate={session.mark is not none and choice.class == noun.class}
          on.press={session.check_class(noun, choice.class, choice)}
        >
          <b lang="zu">{choice.word}</b>
          <small>{choice.meaning}</small>
        </SingleClickButton>
      }
    </div>
  </NounQuestion>
}

pub view NameClass(noun: Noun) {
  question = "Which class is {noun.word} in?"

  <NounQuestion noun={noun} question={question}>
    if session.mark is none {
      <ClassPicker label={question} on.pick={session.check_class(noun, value)}/>
    }
  </NounQuestion>
}

view NounQuestion(noun: Noun, question: Str, children: view()) {
  concords = store.concords else return

  <div class="work">
    <h1>{question}</h1>
    <p class="featured"><b lang="zu">{noun.word}</b><span class="muted">{noun.meaning}</span></p>
    children()
  </div>
  if session.mark is some(:class(named, chosen)) {
    outcome = if named == noun.class { Outcome.right } else { :wrong_class }
    <Feedback outcome={outcome} explanation={explain_class(concords, noun, named, chosen)}/>
  }
}
