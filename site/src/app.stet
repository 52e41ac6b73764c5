import icons { Icon }
import widgets/toasts
import widgets/tooltips
import ./commands
import ./views/chart { Chart }
import ./views/help { Help }
import ./views/journey { Journey }
import ./views/preview { Preview }
import ./views/results { Results }
import ./views/settings { Settings }
import ./views/toolbar { Toolbar }
import ./views/trails { Trails }

view Page() {
  <div class="page" on.keydown={commands.press(event)}>
    <header class="masthead">
      <h1><Icon name={icons.cable_car}/>"Cabins Through the Station"</h1>
      <Toolbar/>
    </header>
    <main>
      <Preview/>
      <Results/>
      <Chart/>
      <Settings/>
      <Journey/>
      <Trails/>
    </main>
    if commands.shows_help { <Help/> }
    <toasts.ToastList/>
    <tooltips.Tooltips/>
  </div>
}
