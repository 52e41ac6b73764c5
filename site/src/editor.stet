// The design that's on the screen, its history, and the copy that's saved.
//
// A gesture changes the design many times, and then `settle`s, which makes it one step to undo.
import json
import router
import storage
import extra/undo
import widgets/toasts
import ./rules/design { Design, Handle }
import ./rules/examples { Example }
import ./rules/report { Report }
import ./rules/shelf { Shelf }
import ./rules/track { Point }

live saved =
  storage.slot("design", Example.everyday.design(), on.outside_change: follow_other_tab())

live shelf = storage.slot("shelf", Shelf())
pub live kept_designs = @shelf.value.designs

pub var design = @saved.value
pub live report = Report(@design)
pub live station = @design.station()
pub live rail_length = @design.track.length

// The design as it was before the gesture that's under way.
var settled = @saved.value
var history = undo.History<Design>.new()

var chosen: Handle? = none

// A handle is no longer selected once the design has lost it.
pub live selected = if @chosen is some(handle) and @design.place_of(handle) is not none {
  @chosen
} else {
  none
}

// This counts the gestures that have ended. A drag goes on only while it stays the same, so any
// other edit, an undo or Escape lets go of the handle.
pub var gestures_ended = 0

pub live can_undo = @history.can_undo()
pub live can_redo = @history.can_redo()

pub fn adjust(change: fn(edit Design)) { change(edit @design) }

pub fn settle() {
  @gestures_ended += 1
  if @design == @settled { return }
  @history.record(@settled)
  @settled = @design
  save()
}

pub fn cancel() { replace_with(@settled) }

pub fn select(handle: Handle?) { @chosen = handle }

// Starts a gesture with a new point, which is selected. Returns false if there's no room for it.
pub fn begin_with_point(point: Point) -> Bool {
  settle()
  index = @design.track.add(point) else return false
  @chosen = :point(index)
  true
}

// Makes a change as a step of its own.
pub fn apply(change: fn(edit Design)) {
  settle()
  change(edit @design)
  settle()
}

// Undo doesn't outlast the tab, so it can't be all that holds a design that's being replaced.
fn keep_own_design() {
  own = @saved.value
  @shelf.change(it => it.keep(own))
}

pub fn load(other: Design) {
  settle()
  keep_own_design()
  apply(it => it = other)
  @chosen = none
}

pub fn step_back() {
  settle()
  if not @history.undo(edit @settled) { return }
  replace_with(@settled)
  save()
}

pub fn step_forward() {
  settle()
  if not @history.redo(edit @settled) { return }
  replace_with(@settled)
  save()
}

// Points are known by their order, so with more or fewer of them, the selection could mean another.
fn replace_with(take other: Design) {
  if other.track.points.size != @design.track.points.size { @chosen = none }
  @design = other
  @settled = @design
  @gestures_ended += 1
}

fn save() {
  @saved.set(@design)
  leave_link()
}

// Undo would erase the other tab's work, so the history goes.
fn follow_other_tab() {
  replace_with(@saved.value)
  @history.clear()
  leave_link()
}

pub live link: Href = "?design={json.encode(@design)}"

// The address would otherwise bring back the shared design at the next reload.
fn leave_link() {
  if router.query("design") is not none { router.replace("?") }
}

// Just looking at someone's design doesn't save it over one's own.
pub fn open_link() {
  text = router.query("design") else return
  shared = json.try_decode<Design>(text) else {
    shown = if @saved.is_unreadable { "Everyday" } else { "your own" }
    toasts.show("That link's design couldn't be read, so this is {shown}.", kind: :error)
    return
  }

  if shared == @design { return }
  keep_own_design()
  @history.record(@design)
  replace_with(shared)
  if @saved.is_unreadable {
    toasts.show("This is a shared design.")
  } else {
    toasts.show("This is a shared design. Undo brings back your own, and so does Examples.")
  }
}

// The text stays as it is until the next save. It may also come from another tab, at any time.
task report_unreadable {
  run while @saved.is_unreadable

  toasts.show("Your saved design couldn't be read. Your next change will replace it.", kind: :error)
}

task report_unreadable_shelf {
  run while @shelf.is_unreadable

  toasts.show("Your kept designs couldn't be read.", kind: :error)
}
