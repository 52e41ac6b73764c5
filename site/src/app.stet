// An editor for the speed track of a cable car station. Its rules are in rules/.
import icons { Icon }
import widgets/toasts
import widgets/tooltips
import ./commands
import ./editor
import ./links
import ./playback
import ./views/chart { Chart }
import ./views/help { Help }
import ./views/journey { Journey }
import ./views/preview { Preview }
import ./views/results { Results }
import ./views/settings { Settings }
import ./views/toolbar { Toolbar }
import ./views/trails { Trails }

// The link comes first, since it's that design's station that has to be full.
task open_page {
  open_link()
  playback.fill_station()
}

fn open_link() {
  has_own = not editor.is_saved_design_unreadable
  match links.in_address() {
    :absent => {}
    :unreadable => {
      shown = if has_own { "your own" } else { "Everyday" }
      toasts.show("That link's design couldn't be read, so this is {shown}.", kind: :error)
    }
    :shared(design) => if design != editor.design {
      editor.visit_link(design)
      way_back = if has_own { " Undo brings back your own, and so does Examples." } else { "" }
      toasts.show("This is a shared design.{way_back}")
    }
  }
}

view Page() {
  <div class="page" on.keydown={commands.press(event)}>
    <header class="masthead">
      <h1><Icon name={icons.cable_car}/>"Cabins Through the Station"</h1>
      <p>"Slow the cabins for boarding, without letting them bunch too close."</p>
      <Toolbar/>
    </header>
    <main>
      <div class="column"><Preview/><Chart/></div>
      <div class="column"><Results/><Settings/></div>
      <Journey/>
      <Trails/>
    </main>
    if commands.shows_help { <Help/> }
    <toasts.ToastList/>
    <tooltips.Tooltips/>
  </div>
}
