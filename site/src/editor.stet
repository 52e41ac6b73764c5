// The design that's on the screen, its history, and the copy that's saved.
//
// A gesture changes the design many times, and then `settle`s, which makes it one step to undo.
import json { Json }
import router
import storage
import extra/undo
import widgets/toasts
import ./rules/design { Design, Handle }
import ./rules/examples { Example }
import ./rules/report { Report }
import ./rules/shelf { Shelf }
import ./rules/track { Point }

live saved =
  storage.slot("design", Example.everyday.design(), on.outside_change: follow_other_tab())

live shelf = storage.slot("shelf", Shelf(), shows_notice: false)
pub live kept_designs = @shelf.value.designs

pub var design = @saved.value
pub live report = Report(@design)
pub live station = @design.station()
pub live rail_length = @design.track.length

// The design as it was before the gesture that's under way.
var settled = @saved.value
var history = undo.History<Design>.new()

// The design that was last to be saved, whether or not it could be.
var own = @saved.value

// Whether the screen has something from an example or a link, which hasn't been saved yet. It's
// held back for as long as the designs that it replaces can't be kept.
var is_borrowed = false
live is_held_back = @is_borrowed and @shelf.has_failed

var chosen: Handle? = none

// A handle is no longer selected once the design has lost it.
pub live selected = if @chosen is some(handle) and @design.place_of(handle) is not none {
  @chosen
} else {
  none
}

// This counts the gestures that have ended. A drag goes on only while it stays the same, so any
// other edit, an undo or Escape lets go of the handle.
pub var gestures_ended = 0

pub live can_undo = @history.can_undo()
pub live can_redo = @history.can_redo()

pub fn adjust(change: fn(edit Design)) { change(edit @design) }

pub fn settle() {
  @gestures_ended += 1
  if @design == @settled { return }
  @history.record(@settled)
  @settled = @design
  save()
}

pub fn cancel() { replace_with(@settled) }

pub fn select(handle: Handle?) { @chosen = handle }

// Starts a gesture with a new point, which is selected. Returns false if there's no room for it.
pub fn begin_with_point(point: Point) -> Bool {
  settle()
  index = @design.track.add(point) else return false
  @chosen = :point(index)
  true
}

// Makes a change as a step of its own.
pub fn apply(change: fn(edit Design)) {
  settle()
  change(edit @design)
  settle()
}

// What a reload would find. Once a slot's save has failed, its value is the one that didn't fit,
// and it no longer follows other tabs.
fn stored<T: Json + Owned>(key: Str) -> T? { json.try_decode<T>(try Storage.get(:local, key)) }

// Puts a design on the shelf, along with any that there was no room for before.
fn keep(design: Design?) {
  before = stored<Shelf>("shelf") else Shelf()
  var after = copy before
  for earlier in @shelf.value.designs { after.keep(earlier) }
  if design is some(latest) { after.keep(latest) }
  if after != before or @shelf.has_failed { @shelf.set(after) }
}

// Undo doesn't outlast the tab, so it can't be all that holds a design that's being replaced.
fn borrow(take other: Design) {
  keep(@own)
  @history.record(@design)
  replace_with(other)
  @is_borrowed = true
}

pub fn load(other: Design) {
  settle()
  @chosen = none
  if other == @design { return }
  borrow(other)
  save()
}

pub fn step_back() {
  settle()
  if @history.undo(edit @settled) { restore() }
}

pub fn step_forward() {
  settle()
  if @history.redo(edit @settled) { restore() }
}

// What Undo or Redo brings back may be an example or a link that was held back.
fn restore() {
  if @shelf.has_failed and @shelf.value.designs.has(@saved.value) { @is_borrowed = true }
  replace_with(@settled)
  save()
}

// Points are known by their order, so with more or fewer of them, the selection could mean another.
fn replace_with(take other: Design) {
  if other.track.points.size != @design.track.points.size { @chosen = none }
  @design = other
  @settled = @design
  @gestures_ended += 1
}

fn save() {
  @own = @settled
  leave_link()
  replaced = stored<Design>("design")
  if replaced == @own { @is_borrowed = false }
  if @is_borrowed { keep(replaced) }
  if @is_held_back { return }
  @saved.set(@own)
  if not @saved.has_failed { @is_borrowed = false }
}

// Undo would erase the other tab's work, so the history goes.
fn follow_other_tab() {
  replace_with(@saved.value)
  @own = @design
  @is_borrowed = false
  @history.clear()
  leave_link()
}

pub live link: Href = "?design={json.encode(@design)}"

// The address would otherwise bring back the shared design at the next reload.
fn leave_link() {
  if router.query("design") is not none { router.replace("?") }
}

// Just looking at someone's design doesn't save it over one's own.
pub fn open_link() {
  text = router.query("design") else return
  shared = json.try_decode<Design>(text) else {
    shown = if @saved.is_unreadable { "Everyday" } else { "your own" }
    toasts.show("That link's design couldn't be read, so this is {shown}.", kind: :error)
    return
  }

  if shared == @design { return }
  borrow(shared)
  if @is_held_back { leave_link() }
  if @saved.is_unreadable {
    toasts.show("This is a shared design.")
  } else {
    toasts.show("This is a shared design. Undo brings back your own, and so does Examples.")
  }
}

// The error stays for as long as it's true. If it's dismissed, the next change brings it back.
task report_held_back {
  run while @is_held_back
  restart on @settled

  text = "What's on the screen isn't saved, since there's no room to keep your own design."
  while await toasts.show_with_button(text, "Try again", kind: :error, duration: 0s) { save() }
}

// The text stays as it is until the next save. It may also come from another tab, at any time.
task report_unreadable {
  run while @saved.is_unreadable

  toasts.show("Your saved design couldn't be read. Your next change will replace it.", kind: :error)
}

task report_unreadable_shelf {
  run while @shelf.is_unreadable

  toasts.show("Your kept designs couldn't be read.", kind: :error)
}
