// The teacher's screen.
import ./nouns { Nouns }

pub view Tables() {
  <title>"Tables · Zulu Agreement Chains"</title>
  <header>
    <hgroup>
      <h1>"The teacher’s tables"</h1>
      <p>
        "A sentence comes up only if its noun and its frame are approved, and ticked as a pair."
      </p>
    </hgroup>
  </header>
  <div class="panel"><Nouns/></div>
}
