// What the page says once an exercise has been answered.
import icons { Icon }
import ../rules/explanation { Explanation, name_of }
import ../rules/rounds { Outcome }
import ../rules/supply { can_drill }
import ../store
import ./session
import ./single_click { SingleClickButton }

// `outcome` is none while the page can't yet tell what went wrong.
pub view Feedback(outcome: Outcome?, explanation: Explanation, children: view(), aside: view()) {
  // The focus has just scrolled to the button or the tiles, which on a phone can leave these
  // behind. The headline goes last, so it's in view even if the corrected sentence doesn't fit with
  // it.
  task bring_into_view {
    restart on outcome

    await next_draw()
    if outcome is not none and not session.blanks.is_empty() { Window.scroll_into_view("chain") }
    Window.scroll_into_view("headline")
  }

  <section class="feedback is-{outcome?.name else "unclear"}">
    <div class="verdict">
      <div role="status">
        <h2 id="headline">
          match outcome {
            some(:right) => <Icon name={icons.check}/>
            some(:wrong_class) => <Icon name={icons.shuffle}/>
            some(:wrong_form) => <Icon name={icons.unlink}/>
            none => <Icon name={icons.search}/>
          }
          {explanation.headline}
        </h2>
        <p>{explanation.detail}</p>
      </div>
      children()
      if outcome is not none { <NextButton/> }
    </div>
    aside()
  </section>
}

// A held key would skip the feedback before it had been read.
view NextButton() {
  <SingleClickButton
    type="button"
    class="primary"
    autofocus
    on.press={session.deal()}
    on.keydown.enter={if event.repeat { event.prevent_default() }}
  >
    {next_label()}
    <Icon name={icons.arrow_right}/>
  </SingleClickButton>
}

fn next_label() -> Text {
  if store.record.drill is some(drill)
      and store.course is some(course)
      and can_drill(course, drill.weakness) {
    return if session.purpose == :drill(drill.weakness) {
      "Next"
    } else {
      "Drill {name_of(drill.weakness)}"
    }
  }

  if session.purpose is :drill(_) and session.next_recall is none {
    "Back to the round"
  } else {
    "Next"
  }
}
