// What the learner has missed, as nouns, as forms and as habits.
import router
import ../calendar
import ../forms_chart { FormsChart }
import ../practice/session
import ../questions { confirm_loss }
import ../recall_status { RecallsDue, recall_status }
import ../rules/course { Course }
import ../rules/explanation { either_class, name_of }
import ../rules/pattern { capitalized }
import ../rules/record { Standing, Weakness }
import ../rules/report { WeakSpot, habits, weak_spots }
import ../rules/rounds { Outcome }
import ../rules/supply { can_drill }
import ../store

action ask_to_forget() {
  skip if running

  detail = "Your mistakes, recalls and rounds go. The teacher’s tables stay."
  if await confirm_loss("Start over?", detail, accept: "Forget it all") {
    store.forget_learner()
    session.deal()
  }
}

pub view Progress() {
  <title>"Progress · Zulu Agreement Chains"</title>
  <header>
    <hgroup>
      <h1>"Your progress"</h1>
      <p>
        if store.status(:learner).is_unsaved {
          "The latest is only in this tab."
        } else {
          "It’s kept in this browser."
        }
      </p>
    </hgroup>
    if store.course is not none {
      <button class="ghost" on.click={ask_to_forget()}>"Start over"</button>
    }
  </header>
  <Totals/>
  if store.course is some(course) {
    <Mistakes course={course}/>
  } else {
    <div class="panel muted">
      "Your lists, the chart and the drills will be back with the tables."
    </div>
  }
}

view Mistakes(course: Course) {
  live spots = weak_spots(store.record, course)

  <RecallsDue course={course}/>
  <div class="panels">
    <WeakList
      title="Nouns to place"
      outcome={:wrong_class}
      spots={@spots.filter(spot => spot.weakness is :noun(_, _))}
    >
      "A noun comes here when you put it in the wrong class."
    </WeakList>
    <WeakList
      title="Forms to learn"
      outcome={:wrong_form}
      spots={@spots.filter(spot => spot.weakness is :form(_, _))}
    >
      "A form comes here when you know the class but miss the link."
    </WeakList>
    <Habits course={course}/>
  </div>
  <div class="panel">
    <hgroup>
      <h2>"All the linking forms"</h2>
      <p>
        "A mark says how often you’ve missed a form, turns green once it’s mended, and goes once it’s learned."
      </p>
    </hgroup>
    <FormsChart concords={course.concords}/>
  </div>
}

view Totals() {
  <dl class="totals panel">
    <div>
      <dt>"Sentences in rounds"</dt>
      <dd>"{Outcome.all.sum(outcome => store.rounds.total(outcome))}"</dd>
    </div>
    for outcome in Outcome.all {
      <div class="is-{outcome.name}">
        <dt>{outcome.label}</dt><dd>"{store.rounds.total(outcome)}"</dd>
      </div>
    }
  </dl>
}

view WeakList(title: Str, outcome: Outcome, spots: List<WeakSpot>, children: view()) {
  <div class="panel spots is-{outcome.name}">
    <h2>{title}</h2>
    if spots.is_empty() { <p class="muted">children()</p> }
    for standing in Standing.all {
      group = spots.filter(spot => spot.standing == standing)
      if group.is_empty() { continue }
      if standing is :learned {
        <details>
          <summary>"{standing.title} ({group.size})"</summary>
          <WeakRows spots={group}/>
        </details>
      } else {
        <h3>{standing.title}</h3>
        <WeakRows spots={group}/>
      }
    }
  </div>
}

view WeakRows(spots: List<WeakSpot>) {
  <ul>
    for spot in spots { <WeakRow spot={spot}/> }
  </ul>
}

view WeakRow(spot: WeakSpot) {
  live is_due = store.record.is_due(spot.weakness, calendar.today)
  live is_supplied = store.course is some(course) and can_drill(course, spot.weakness)

  fn drill() {
    session.start_drill(spot.weakness)
    router.push("/")
  }

  <li>
    <span class="bead" class.is-right={spot.standing is not :open}></span>
    <div>
      <b>{title_of(spot.weakness)}</b>
      <small>
        // Its class is what a noun's recall asks for.
        if spot.weakness is :noun(_, class) and not @is_due { "Class {class.number} · " }
        {spot.mistakes.with_noun("mistake", "mistakes")}
        if spot.standing is :mended { ", now mended" }
      </small>
      if spot.standing is not :learned {
        <small>{recall_status(store.record.schedule(spot.weakness), @is_supplied)}</small>
      }
    </div>
    if @is_supplied {
      <button class="small" aria-label="Drill {name_of(spot.weakness)}" on.click={drill()}>
        "Drill"
      </button>
    }
  </li>
}

fn title_of(weakness: Weakness) -> Text {
  match weakness {
    :noun(word, _) => word
    :form(class, link) => "Class {class.number} {link.name}"
  }
}

view Habits(course: Course) {
  live found = habits(store.record, course)

  <div class="panel habits">
    <h2>"Classes you reach for"</h2>
    if @found.is_empty() {
      <p class="muted">"If you keep using one class in place of others, it shows here."</p>
    }
    <ul>
      for habit in @found {
        <li>
          <div>
            <b>{capitalized(either_class(habit.followed))}</b>
            <small>"{habit.times.with_noun("time", "times")}, for {habit.words.join(", ")}"</small>
          </div>
        </li>
      }
    </ul>
  </div>
}
