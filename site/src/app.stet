import icons { Icon }
import site
import ./notice/notice { Notice }
import ./state/current

const config = site.Config { base: "./" }

view Page() {
  <div class="shell">
    <header>
      <span class="brand"><Icon name={icons.scan_barcode}/>"Is This Batch Recalled?"</span>
    </header>
    <main class="flow"><Notice recall={current.plan.recall}/></main>
  </div>
}
