// The list in which a teacher approves each sentence that a noun and a frame would make.

// `name` is what's kept when this sentence is ticked.
pub data Pairing { key name: Text, zulu: Text, english: Text }

pub view Pairings(legend: Str, pairings: List<Pairing>, edit ticked: List<Text>) {
  fn tick(name: Str, is_ticked: Bool) {
    @ticked.retain(other => other != name)
    if is_ticked { @ticked.push(name) }
  }

  <fieldset class="pairings">
    <legend>"{legend} ({pairings.count(pairing => @ticked.has(pairing.name))} ticked)"</legend>
    <div>
      for pairing in pairings {
        <label>
          <input
            type="checkbox"
            aria-label={pairing.zulu}
            checked={@ticked.has(pairing.name)}
            on.change={tick(pairing.name, checked)}
          />
          <span><span lang="zu">{pairing.zulu}</span><small>{pairing.english}</small></span>
        </label>
      }
    </div>
  </fieldset>
}
