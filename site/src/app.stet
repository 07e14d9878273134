import icons { Icon }
import site
import ./drill/drill { Drill }
import ./state/team

const config = site.Config { base: "./" }

view Page() {
  <div class="shell">
    <header>
      <span class="brand"><Icon name={icons.scan_barcode}/>"Is This Batch Recalled?"</span>
    </header>
    <main class="flow">
      if not team.is_loading { <Drill/> }
    </main>
  </div>
}
