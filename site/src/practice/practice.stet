import ../rules/course { Course }
import ../store
import ./drills { DrillBar, FillIn, NameClass, PickClassmate, RecallBar }
import ./lookup { Lookup }
import ./repair { Repair }
import ./round { BeadString, RoundSummary }
import ./session

pub view Practice() {
  <title>"Zulu Agreement Chains"</title>
  if store.course is some(course) { <Exercises course={course}/> } else { <Paused/> }
}

view Paused() {
  <div class="sheet-card">
    <div class="band"></div>
    <div class="work">
      <h1>"Practice is paused"</h1>
      <span>
        "Your mistakes, your round and any drill are kept, and go on once there are tables again."
      </span>
      <a href="/?screen=tables">"Open the tables"</a>
    </div>
  </div>
}

view Exercises(course: Course) {
  <div class="practice">
    <div class="row toolbar">
      <BeadString/>
      if not session.is_recall_unanswered { <Lookup concords={course.concords}/> }
    </div>
    <div class="sheet-card" key={session.turn}>
      <div class="band"></div>
      match session.purpose {
        :round => {}
        :drill(weakness) => <DrillBar weakness={weakness}/>
        :recall(weakness, number) => <RecallBar weakness={weakness} number={number}/>
      }
      match session.exercise {
        some(:repair(swap)) => <Repair swap={swap}/>
        some(:fill_in(sentence, link)) => <FillIn sentence={sentence} link={link}/>
        some(:pick_classmate(noun, choices)) => <PickClassmate noun={noun} choices={choices}/>
        some(:name_class(noun)) => <NameClass noun={noun}/>
        none if store.rounds.is_full() => <RoundSummary course={course}/>
        none => <NothingToDeal/>
      }
    </div>
    <Legend/>
  </div>
}

view NothingToDeal() {
  <div class="work">
    <h1>"There’s nothing to practice yet"</h1>
    <span>"A swap needs an approved frame with two approved nouns that take different forms."</span>
    <a href="/?screen=tables">"Open the tables"</a>
  </div>
}

view Legend() {
  <dl class="legend">
    <div class="is-right">
      <dt><span class="bead"></span>"Agreement"</dt>
      <dd>
        "Each Zulu noun has a class, and the words round it take that class’s linking forms"
        if not session.is_recall_unanswered {
          ", as in "
          <span lang="zu">"ikhadi "<b>"la"</b>"kho "<b>"li"</b>"fikile"</span>
        }
        "."
      </dd>
    </div>
    <div class="is-wrong_class">
      <dt><span class="bead"></span>"Wrong class"</dt>
      <dd>"If all your words follow another class, that’s one mistake, and you drill the noun."</dd>
    </div>
    <div class="is-wrong_form">
      <dt><span class="bead"></span>"Wrong form"</dt>
      <dd>"If you have the class but one link slips, you drill just that form."</dd>
    </div>
  </dl>
}
