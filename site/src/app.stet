import icons { Icon }
import widgets/dialog
import widgets/toasts
import ./practice/practice { Practice }
import ./progress/progress { Progress }
import ./store
import ./tables/sharing
import ./tables/tables { Tables }

// Every save goes through the store, and only the function that asks can replace the tables.
claim never uses Storage.set except [
  store.change_tables,
  store.change_learner,
  store.replace_tables,
]

claim never uses store.replace_tables except [sharing.ask_to_replace]

type Screen = practice | progress | tables

// The screen is in the query string, so that any static host can serve every address.
view Page(screen: Screen = :practice) at "/" {
  <div class="shell">
    <header>
      <a class="brand" href="/">
        <span class="bead is-unclear"></span>
        "Zulu Agreement Chains"
      </a>
      <nav>
        <a href="/" aria-current={if screen is :practice { "page" }}>
          <Icon name={icons.link}/>"Practice"
        </a>
        <a href="/?screen=progress" aria-current={if screen is :progress { "page" }}>
          <Icon name={icons.sprout}/>"Progress"
        </a>
        <a href="/?screen=tables" aria-current={if screen is :tables { "page" }}>
          <Icon name={icons.table}/>"Tables"
        </a>
      </nav>
    </header>
    <main class="flow">
      <StorageAlerts/>
      match screen {
        :practice => <Practice/>
        :progress => <Progress/>
        :tables => <Tables/>
      }
    </main>
    <dialog.ConfirmDialog/>
    <toasts.ToastList/>
  </div>
}

// These are on every screen, so that none is cleared before she has seen it.
view StorageAlerts() {
  if store.course is none {
    <p class="alert danger" role="alert">
      "The saved tables couldn’t be read, so nothing can be practiced or edited. "
      "Open your teacher’s file again, under Tables."
    </p>
  }
  if store.status(:learner).is_unreadable {
    <p class="alert danger" role="alert">
      "Your saved progress couldn’t be read, so it has started again."
    </p>
  }
  <div class="save-alerts"><SaveAlerts/></div>
}

view SaveAlerts() {
  if store.status(:learner).is_unsaved {
    <p class="alert danger" role="alert">
      "Your latest answers couldn’t be saved in this browser, and will go when this tab is closed "
      "or reloaded."
    </p>
  }
  if store.status(:tables).is_unsaved {
    <p class="alert danger" role="alert">
      "The latest changes to the tables couldn’t be saved in this browser, and will go when this "
      "tab is closed or reloaded. To keep them, save them to a file, under Tables."
    </p>
  }
  if store.status(:learner).was_dropped {
    <Dropped on.dismiss={store.dismiss_dropped(:learner)}>
      "Another tab has saved progress, so this tab’s unsaved answers were dropped."
    </Dropped>
  }
  if store.status(:tables).was_dropped and store.course is not none {
    <Dropped on.dismiss={store.dismiss_dropped(:tables)}>
      "Another tab has saved tables, so this tab’s unsaved changes to the tables were dropped."
    </Dropped>
  }
}

view Dropped(children: view(), on.dismiss) {
  <div class="alert warning dropped" role="alert">
    <span>children()</span>
    <button class="small" on.click={on.dismiss()}>"Dismiss"</button>
  </div>
}
