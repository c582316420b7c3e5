import icons { Icon }
import widgets/dialog
import ../forms_chart { FormsChart }
import ../rules/classes { Concords, Link }

pub view Lookup(concords: Concords) {
  var is_open = false

  <button class="ghost" on.click={@is_open = true}>
    <Icon name={icons.book_open}/>"Look up the forms"
  </button>
  if @is_open {
    <dialog.Dialog aria-label="Linking forms" class="wide-dialog" on.close={@is_open = false}>
      <div class="row">
        <h2>"Linking forms"</h2>
        <button class="end" on.click={@is_open = false}>"Close"</button>
      </div>
      <FormsChart concords={concords}/>
      <p class="muted links">
        for link in Link.all { <span><b>"{link.title}: "</b>"{link.role}. "</span> }
      </p>
    </dialog.Dialog>
  }
}
