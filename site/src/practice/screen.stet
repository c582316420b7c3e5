import ./repair { Repair }
import ./session

pub view Practice() {
  <title>"Zulu Agreement Chains"</title>
  <div class="sheet-card" key={session.turn}>
    <div class="band"></div>
    match session.exercise {
      some(:repair(swap)) => <Repair swap={swap}/>
      else => <p class="empty">"There’s nothing to practise yet."</p>
    }
  </div>
}
