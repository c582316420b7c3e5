// What the page says once an exercise has been answered.
import icons { Icon }
import ../rules/explanation { Explanation }
import ../rules/rounds { Outcome }
import ./session

// `outcome` is none while the page can't yet tell what went wrong.
pub view Feedback(outcome: Outcome?, explanation: Explanation, children: view(), aside: view()) {
  <section class="feedback is-{outcome?.name else "unclear"}">
    <div class="verdict">
      <div role="status">
        <h2>
          match outcome {
            some(:right) => <Icon name={icons.check}/>
            some(:wrong_class) => <Icon name={icons.shuffle}/>
            some(:wrong_form) => <Icon name={icons.unlink}/>
            none => <Icon name={icons.search}/>
          }
          {explanation.headline}
        </h2>
        <p>{explanation.detail}</p>
      </div>
      children()
      if outcome is not none { <NextButton/> }
    </div>
    aside()
  </section>
}

view NextButton() {
  <button
    type="button"
    class="primary"
    autofocus
    on.click={session.deal()}
    on.keydown.enter={if event.repeat { event.prevent_default() }}
  >
    "Next"
    <Icon name={icons.arrow_right}/>
  </button>
}
