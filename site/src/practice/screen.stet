import ./drills { DrillBar, FillIn, NameClass, PickClassmate }
import ./repair { Repair }
import ./session

pub view Practice() {
  <title>"Zulu Agreement Chains"</title>
  <div class="sheet-card" key={session.turn}>
    <div class="band"></div>
    if session.drilled is some(weakness) { <DrillBar weakness={weakness}/> }
    match session.exercise {
      some(:repair(swap)) => <Repair swap={swap}/>
      some(:fill_in(sentence, link)) => <FillIn sentence={sentence} link={link}/>
      some(:pick_classmate(noun, choices)) => <PickClassmate noun={noun} choices={choices}/>
      some(:name_class(noun)) => <NameClass noun={noun}/>
      none => <p class="empty">"There’s nothing to practise yet."</p>
    }
  </div>
}
