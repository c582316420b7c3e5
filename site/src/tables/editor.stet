// What the noun's form and the frame's form have in common: saving, deleting and leaving.
import router
import widgets/dialog
import widgets/toasts
import ../questions { confirm_loss }
import ../rules/course { Course }
import ../store
import ./entry { Entry }

// Why a form's fields don't yet make an entry.
pub data Unfinished { problem: Text }

// The dialog round a form's fields, from which `draft` makes an entry. `opened` is none for a new
// one. Once she has changed anything, every way out but its own buttons asks first.
pub view Editor<T: Entry + Copy + Owned + Equal>(
  label: Str,
  opened: T?,
  draft: fn() -> T fails Unfinished,
  children: view(),
  on.close,
) {
  var is_changed = false
  var problem = ""

  task guard_changes {
    run while @is_changed

    await router.ask_before_leaving("Leave without saving?")
  }

  fn save(seen: T?) {
    entry = draft() catch unfinished {
      @problem = unfinished.problem
      return
    }

    store.change_tables(tables => entry.save_in(edit tables, seen)) catch refusal {
      match refusal {
        :already_listed => @problem = entry.already_listed()
        :changed_elsewhere => {
          tables = store.course else return
          latest = (seen else panic("a new entry can't be stale")).latest_in(tables)
          if await ask_to_save_over() { await save(latest) }
        }
      }

      return
    }

    if store.course is some(tables) and not store.status(:tables).is_unsaved {
      toasts.show(saved_notice(tables, entry))
    }

    await on.close()
  }

  action remove(entry: T) {
    skip if running

    (title, detail) = entry.delete_question()
    if await confirm_loss(title, detail, accept: "Delete it") {
      store.change_tables(tables => entry.remove_from(edit tables))
      await on.close()
    }
  }

  action ask_to_close() {
    skip if running

    if not @is_changed
        or await confirm_loss(
          "Discard your changes?",
          accept: "Discard them",
          decline: "Keep editing",
        ) {
      await on.close()
    }
  }

  <dialog.AlertDialog
    aria-label={label}
    class="wide-dialog"
    on.input={@is_changed = true}
    on.close={ask_to_close()}
  >
    <form class="editor" on.submit={await save(opened)} on.input={@problem = ""}>
      <h2>"{if opened is none { "Add" } else { "Edit" }} a {label.lower_ascii()}"</h2>
      children()
      if not @problem.is_empty() { <p class="danger" role="alert">{@problem}</p> }
      <footer>
        <button class="primary">"Save"</button>
        <button type="button" on.click={on.close()}>"Discard"</button>
        if opened is some(entry) {
          <button type="button" class="ghost danger end" on.click={remove(entry)}>"Delete"</button>
        }
      </footer>
    </form>
  </dialog.AlertDialog>
}

fn ask_to_save_over() -> Bool {
  await confirm_loss(
    "Save over another tab’s change?",
    "It has been changed or deleted since you opened it. Saving replaces that with all that’s in this form, including its approval and its ticks.",
    accept: "Save over it",
  )
}

fn saved_notice<T: Entry>(course: Course, entry: T) -> Text {
  if not entry.is_approved() { return "Saved. It won’t come up until it’s approved." }
  "Saved. {entry.sentence_count(course)}"
}
