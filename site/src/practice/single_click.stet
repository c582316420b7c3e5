// A button that ignores the second half of a double click. Each press here brings up new controls,
// often under the pointer, so that half would answer or skip something that she hasn't yet seen.
pub view SingleClickButton(children: view(), on.press, ...button) {
  // In a form, the browser would otherwise hand the form in.
  <button ... on.click={if event.click_count > 1 { event.prevent_default() } else { on.press() }}>
    children()
  </button>
}
