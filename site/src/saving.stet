// What the browser stores for the planner: the saved design, which a reload opens, and the shelf of
// kept designs, which examples and links have replaced. `receive` decides what goes where.
import json { Json }
import storage
import widgets/toasts
import ./links
import ./rules/design { Design }
import ./rules/examples { Example }
import ./rules/shelf { Shelf }

const design_key = "design"
const shelf_key = "shelf"

// What has put a design on the screen. `menu` is an example or a kept design, and `history` is Undo
// or Redo.
pub type Cause = change | history | menu | link | other_tab

// How the design on the screen stands to the saved one.
type Standing =
  // It is the saved one, so a change can simply be written over it.
  | own
  // It's a link that has only been looked at, so it's neither saved nor worth keeping.
  | visited(Design)
  // It began as an example or a link, and is saved as soon as the one that it replaces is kept.
  | waiting(Design)

// `on.outside_change` runs when another tab has replaced `saved_design`.
pub helper saver(on.outside_change) {
  live saved =
    storage.slot(design_key, Example.everyday.design(), on.outside_change: on.outside_change())

  live shelf = storage.slot(shelf_key, Shelf(), shows_notice: false)
  var standing = Standing.own

  pub live saved_design = @saved.value
  pub live is_unreadable = @saved.is_unreadable
  pub live kept_designs = @shelf.value.designs

  // The design on the screen, while there's no room to keep those that it would replace.
  live held_back: Design? = match @standing {
    :visited(design) | :waiting(design) if @shelf.has_failed => design
    else => none
  }

  // The saved design has been put on the shelf, but the shelf isn't in storage.
  live cannot_keep_saved = @shelf.has_failed and @kept_designs.has(@saved_design)

  // The editor calls this with each design that it settles on.
  pub fn receive(design: Design, cause: Cause) {
    // Undo doesn't outlast the tab, so it can't be all that holds a design that's being replaced.
    if cause is (:menu | :link) {
      keep(if @standing is :waiting(unsaved) { unsaved } else { @saved_design })
    }

    @standing = match cause {
      :other_tab => :own
      :link => :visited(design)
      :menu => keep_then_save(design)

      // What Undo or Redo brings back may be an example or a link that was held back.
      :history if @cannot_keep_saved => keep_then_save(design)
      :change | :history => if @standing == :own { save(design) } else { keep_then_save(design) }
    }

    // A reload opens the address's link. That's only wanted while the link is on the screen as it
    // came, and one's own design is safe.
    if cause != :link or @held_back is not none { links.leave() }
  }

  fn save(design: Design) -> Standing {
    @saved.set(design)
    :own
  }

  // Writes nothing over the saved design until the shelf that holds it is in storage.
  fn keep_then_save(design: Design) -> Standing {
    replaced = in_storage<Design>(design_key)
    if replaced == design { return save(design) }
    keep(replaced)
    if @shelf.has_failed { return :waiting(design) }
    @saved.set(design)
    if @saved.has_failed { :waiting(design) } else { :own }
  }

  // Puts a design on the shelf, along with any that there was no room for before.
  fn keep(design: Design?) {
    before = in_storage<Shelf>(shelf_key) else Shelf()
    var after = copy before
    for earlier in @kept_designs { after.keep(earlier) }
    if design is some(latest) { after.keep(latest) }
    if after != before or @shelf.has_failed { @shelf.set(after) }
  }

  // The error stays for as long as it's true. If it's dismissed, the next change brings it back.
  task report_held_back {
    run while @held_back is not none
    restart on @held_back

    text = "What's on the screen isn't saved, since there's no room to keep your own design."
    while await toasts.show_with_button(text, "Try again", kind: :error, duration: 0s) {
      if @held_back is some(design) { receive(design, :change) }
    }
  }

  // The text stays as it is until the next save. It may also come from another tab, at any time.
  task report_unreadable_design {
    run while @saved.is_unreadable

    toasts.show(
      "Your saved design couldn't be read. Your next change will replace it.",
      kind: :error,
    )
  }

  task report_unreadable_shelf {
    run while @shelf.is_unreadable

    toasts.show("Your kept designs couldn't be read.", kind: :error)
  }
}

// What a reload would find. That's a slot's value too, until a save fails. Then the slot has the
// value that didn't fit, and no longer follows other tabs.
fn in_storage<T: Json + Owned>(key: Str) -> T? { json.try_decode<T>(try Storage.get(:local, key)) }
