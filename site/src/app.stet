import icons { Icon }
import router
import site
import widgets/dialog
import widgets/shortcuts
import widgets/toasts
import ./drill/call { answers }
import ./drill/drill { Drill }
import ./editor/editor { Editor }
import ./report/report { Report }
import ./state/current
import ./state/line
import ./state/saved_records
import ./state/saving

// Nothing goes around the function that saves a record's note first.
claim never uses saved_records.save except [saving.change]
claim never uses saved_records.remove except [saving.change]

// The screen is in the address's query, and not its path, so the site works in any host's folder.
const config = site.Config { base: "./" }

table Screen | label: Str {
  drill      | "Drill"
  team       | "Team"
  recall     | "Recall"
}

live screen = Screen.from_name(router.query("screen") else "") else :drill

view Page() {
  var listener = shortcuts.Listener()

  fn hear(key: KeyEvent) {
    if @screen != :drill or key.repeat { return }
    if @listener.press(key, answers) is some(verdict) { line.answer(verdict) }
  }

  <div class="shell" on.keydown={hear(event)}>
    <header>
      <span class="brand"><Icon name={icons.scan_barcode}/>"Is This Batch Recalled?"</span>
      <nav>
        <ScreenLink to={:drill}><Icon name={icons.headset}/></ScreenLink>
        <ScreenLink to={:team}><Icon name={icons.users}/></ScreenLink>
        <ScreenLink to={:recall}><Icon name={icons.clipboard_pen}/></ScreenLink>
      </nav>
    </header>
    <main class="flow">
      match (@screen, current.plan) {
        _ if saved_records.is_loading => <span
          class="spinner"
          role="status"
          aria-label="Loading"
        ></span>
        (:recall, _) => <Editor/>
        (_, none) => <div class="alert danger" role="alert">
          <p>
            "The saved recall can't be read, so there are no calls and no report. "
            <a href="?screen=recall">"Open Recall"</a>" and save one to bring them back."
          </p>
        </div>
        _ if saved_records.is_unavailable => <p class="alert danger" role="alert">
          "This browser won't let the page read the agents' records. Check that it allows this site to store data, and reload."
        </p>
        (:drill, some(plan)) => <Drill plan={plan}/>
        (:team, some(plan)) => <Report plan={plan}/>
      }
    </main>
    <dialog.ConfirmDialog/>
    <toasts.ToastList/>
  </div>
}

view ScreenLink(to: Screen, children: view()) {
  <a href="?screen={to.name}" aria-current={if @screen == to { "page" }}>
    children() {to.label}
  </a>
}
