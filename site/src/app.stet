// An editor for the speed track of a cable car station. Its rules are in rules/.
import icons { Icon }
import widgets/toasts
import widgets/tooltips
import ./commands
import ./editor
import ./playback
import ./views/chart { Chart }
import ./views/help { Help }
import ./views/journey { Journey }
import ./views/preview { Preview }
import ./views/results { Results }
import ./views/settings { Settings }
import ./views/toolbar { Toolbar }
import ./views/trails { Trails }

// The link comes first, since it's that design's station that has to be full.
task open_page {
  editor.open_link()
  playback.fill_station()
}

view Page() {
  <div class="page" on.keydown={commands.press(event)}>
    <header class="masthead">
      <h1><Icon name={icons.cable_car}/>"Cabins Through the Station"</h1>
      <p>"Slow the cabins for boarding, without letting them bunch too close."</p>
      <Toolbar/>
    </header>
    <main>
      <div class="column"><Preview/><Chart/></div>
      <div class="column"><Results/><Settings/></div>
      <Journey/>
      <Trails/>
    </main>
    if commands.shows_help { <Help/> }
    <toasts.ToastList/>
    <tooltips.Tooltips/>
  </div>
}
