import icons { Icon }
import widgets/tooltips
import ./views/preview { Preview }

view Page() {
  <div class="page">
    <header class="masthead">
      <h1><Icon name={icons.cable_car}/>"Cabins Through the Station"</h1>
    </header>
    <main>
      <Preview/>
    </main>
    <tooltips.Tooltips/>
  </div>
}
