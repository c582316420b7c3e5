// The main exercise, in which the noun is swapped and the learner repairs the sentence.
import icons { Icon }
import ../calendar
import ../rules/course { Frame, Noun, Sentence }
import ../rules/diagnosis { Answer }
import ../rules/examples { examples_for }
import ../rules/exercises { Swap }
import ../rules/explanation { explain_sentence }
import ../rules/marked { MarkedSentence }
import ../rules/rounds { outcome_of }
import ../store
import ./chain { Chain }
import ./class_picker { ClassPicker }
import ./evidence { Evidence }
import ./feedback { Feedback }
import ./session
import ./single_click { SingleClickButton }

pub view Repair(swap: Swap) {
  // While she's being asked for the class, the right forms would give it away.
  live marked_answers: List<Answer>? = match session.mark {
    some(:sentence(marked)) if session.is_answered => marked.answers
    else => none
  }

  <div class="start">
    <div>
      <p class="zulu" lang="zu"><Highlighted sentence={swap.before}/></p>
      <p class="muted">{swap.before.english()}</p>
    </div>
    <p class="swap">
      <NounChip noun={swap.before.noun} class="old"/>
      <Icon name={icons.arrow_right}/>
      <span class="sr-only">"becomes"</span>
      <NounChip noun={swap.after.noun} class="new"/>
    </p>
  </div>
  <form class="work" on.submit={session.check()}>
    <h1>"The noun has changed. Repair the words that depend on it."</h1>
    <Chain sentence={swap.after} answers={@marked_answers}/>
    if session.mark is none {
      <CheckRow>
        if session.purpose is :round {
          <button type="button" class="ghost" on.click={session.deal()}>"Another sentence"</button>
        }
      </CheckRow>
    }
  </form>
  if session.mark is some(:sentence(marked)) {
    <SentenceFeedback frame={swap.after.frame} marked={marked}/>
  }
}

pub view CheckRow(children: view()) {
  if session.unreadable is not none {
    <p class="danger" role="alert">"Put a linking form in each box, in letters only."</p>
  }
  <div class="row actions">
    <SingleClickButton class="primary">"Check"</SingleClickButton>
    children()
  </div>
}

view Highlighted(sentence: Sentence) {
  concords = store.concords else return

  for position, word in sentence.frame.pattern.words key position {
    if position > 0 { " " }
    {word.before}
    <b>{word.filling(concords, sentence.noun.word, sentence.noun.class)}</b>
    {word.after}
  }
}

view NounChip(noun: Noun, ...span) {
  <span ...><b lang="zu">{noun.word}</b><small>{noun.meaning}</small></span>
}

view SentenceFeedback(frame: Frame, marked: MarkedSentence) {
  question = "Which class is {marked.noun.word} in?"

  <Feedback outcome={outcome_of(marked)} explanation={explain_sentence(marked)}>
    <Examples frame={frame} marked={marked}/>
    if not session.is_answered {
      <h3>{question}</h3>
      <ClassPicker label={question} on.pick={session.settle(value)}/>
    }
    view aside() {
      if session.is_answered {
        <Evidence own={marked.noun.class} answers={marked.answers}/>
      }
    }
  </Feedback>
}

view Examples(frame: Frame, marked: MarkedSentence) {
  course = store.course else return
  examples = examples_for(course, store.record, frame, marked, calendar.today)

  for example in examples key example.noun.word {
    <p class="example">
      "Compare class {example.noun.class.number}: "
      <span lang="zu"><Highlighted sentence={example}/></span>
      " {example.english()}"
    </p>
  }
}
