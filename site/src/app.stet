import icons { Icon }
import site
import widgets/shortcuts
import ./drill/call { answers }
import ./drill/drill { Drill }
import ./state/line
import ./state/team

const config = site.Config { base: "./" }

view Page() {
  var listener = shortcuts.Listener()

  fn hear(key: KeyEvent) {
    if key.repeat { return }
    if @listener.press(key, answers) is some(verdict) { line.answer(verdict) }
  }

  <div class="shell" on.keydown={hear(event)}>
    <header>
      <span class="brand"><Icon name={icons.scan_barcode}/>"Is This Batch Recalled?"</span>
    </header>
    <main class="flow">
      if not team.is_loading { <Drill/> }
    </main>
  </div>
}
