import icons { Icon }
import widgets/dialog
import widgets/toasts
import ./practice/practice { Practice }
import ./progress/progress { Progress }
import ./tables/tables { Tables }

type Screen = practice | progress | tables

// The screen is in the query string, so that any static host can serve every address.
view Page(screen: Screen = :practice) at "/" {
  <div class="shell">
    <header>
      <a class="brand" href="/">
        <span class="bead is-unclear"></span>
        "Zulu Agreement Chains"
      </a>
      <nav>
        <a href="/" aria-current={if screen is :practice { "page" }}>
          <Icon name={icons.link}/>"Practice"
        </a>
        <a href="/?screen=progress" aria-current={if screen is :progress { "page" }}>
          <Icon name={icons.sprout}/>"Progress"
        </a>
        <a href="/?screen=tables" aria-current={if screen is :tables { "page" }}>
          <Icon name={icons.table}/>"Tables"
        </a>
      </nav>
    </header>
    <main class="flow">
      match screen {
        :practice => <Practice/>
        :progress => <Progress/>
        :tables => <Tables/>
      }
    </main>
    <dialog.ConfirmDialog/>
    <toasts.ToastList/>
  </div>
}
