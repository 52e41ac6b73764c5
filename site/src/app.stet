import icons { Icon }
import widgets/tooltips
import ./editor
import ./views/chart { Chart }
import ./views/preview { Preview }
import ./views/results { Results }
import ./views/settings { Settings }
import ./views/toolbar { Toolbar }

view Page() {
  <div class="page" on.keydown.escape={editor.cancel()}>
    <header class="masthead">
      <h1><Icon name={icons.cable_car}/>"Cabins Through the Station"</h1>
      <Toolbar/>
    </header>
    <main>
      <Preview/>
      <Results/>
      <Chart/>
      <Settings/>
    </main>
    <tooltips.Tooltips/>
  </div>
}
