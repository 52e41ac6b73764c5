// The buttons at the top of the page.
import browser
import icons { Icon }
import widgets/menus
import widgets/toasts
import ../commands
import ../editor
import ../links
import ../rules/design { Design }
import ../rules/examples { Example }
import ./units { rail_text, time_text }

action copy_link() {
  skip if running

  address = URL(links.href(editor.design), window.location.href).href
  if await Clipboard.write(address) {
    toasts.show("A link to this design is on your clipboard.", kind: :success)
  } else {
    toasts.show("This browser wouldn't copy the link.", kind: :error)
  }
}

fn summary_of(design: Design) -> Text {
  points = design.track.points.size.with_noun("point", "points")
  "{rail_text(design.track.length)}, {points}, {design.layout.model.body().seats} seats, one every {time_text(design.interval)}"
}

pub view Toolbar() {
  <div class="row end toolbar">
    <menus.Menu>
      view label() { "Examples" <Icon name={icons.chevron_down}/> }
      for example in Example.all {
        <menus.MenuItem aria-label={example.title} on.click={editor.load(example.design())}>
          <span class="example">{example.title} <small>{example.summary}</small></span>
        </menus.MenuItem>
      }
      for i, design in editor.kept_designs key i {
        title = "Your design {i + 1}"
        <menus.MenuItem aria-label={title} on.click={editor.load(design)}>
          <span class="example">{title} <small>{summary_of(design)}</small></span>
        </menus.MenuItem>
      }
    </menus.Menu>
    <button class="ghost" on.click={copy_link()}><Icon name={icons.link}/>"Copy link"</button>
    <button
      class="ghost icon"
      aria-label="Undo"
      data-tip="Undo"
      disabled={not editor.can_undo}
      on.click={editor.step_back()}
    >
      <Icon name={icons.undo_2}/>
    </button>
    <button
      class="ghost icon"
      aria-label="Redo"
      data-tip="Redo"
      disabled={not editor.can_redo}
      on.click={editor.step_forward()}
    >
      <Icon name={icons.redo_2}/>
    </button>
    <button
      class="ghost icon"
      aria-label="How it works"
      data-tip="How it works"
      on.click={commands.open_help()}
    >
      <Icon name={icons.circle_question_mark}/>
    </button>
  </div>
}
