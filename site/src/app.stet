import icons { Icon }
import widgets/tooltips
import ./views/preview { Preview }
import ./views/results { Results }
import ./views/toolbar { Toolbar }

view Page() {
  <div class="page">
    <header class="masthead">
      <h1><Icon name={icons.cable_car}/>"Cabins Through the Station"</h1>
      <Toolbar/>
    </header>
    <main>
      <Preview/>
      <Results/>
    </main>
    <tooltips.Tooltips/>
  </div>
}
