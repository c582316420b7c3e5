// The round's string of beads, and the summary that ends it.
import ../recall_status { RecallsDue }
import ../rules/course { Course }
import ../rules/rounds { Outcome, round_size }
import ../store
import ./session
import ./single_click { SingleClickButton }

pub view BeadString() {
  beads = store.rounds.beads

  <div class="row">
    <div class="string" aria-hidden="true">
      for position in 0..round_size {
        if beads.get(position) is some(bead) {
          <span class="bead threaded is-{bead.outcome.name}"></span>
        } else {
          <span class="bead hollow"></span>
        }
      }
    </div>
    <small class="muted count">"{beads.size} of {round_size} sentences"</small>
  </div>
}

pub view RoundSummary(course: Course) {
  <div class="work">
    <h1 class="praise" tabindex="-1" autofocus>
      <span lang="zu">"Usebenzile!"</span>
      <small>"Good work. That’s the round, and its sentences are below, as they should be."</small>
    </h1>
    <dl class="tally">
      for outcome in Outcome.all {
        <div class="is-{outcome.name}">
          <dt>{outcome.label}</dt>
          <dd>"{store.rounds.beads.count(bead => bead.outcome == outcome)}"</dd>
        </div>
      }
    </dl>
    <div class="row">
      <SingleClickButton class="primary" on.press={session.start_next_round()}>
        "Start the next round"
      </SingleClickButton>
    </div>
    <RecallsDue course={course}/>
  </div>
  <ol class="sentences">
    for position, bead in store.rounds.beads key position {
      <li class="is-{bead.outcome.name}">
        <span class="bead"></span>
        if bead.is_in(course) {
          <div><span lang="zu">{bead.zulu}</span><small class="muted">{bead.english}</small></div>
        } else {
          <div class="muted">"This sentence has since been changed or withdrawn."</div>
        }
        <small class="outcome">{bead.outcome.label}</small>
      </li>
    }
  </ol>
}
