// The design that's on the screen, its history, and the handle that's selected.
//
// A gesture changes `design` many times, and then `settle`s, which makes it one step to undo. Each
// settled design is passed to saving.stet, which decides whether to save it.
import extra/undo
import ./saving
import ./rules/design { Design, Handle }
import ./rules/report { Report }
import ./rules/track { Point }

live saver = saving.saver(on.outside_change: follow_other_tab())
pub live kept_designs = @saver.kept_designs
pub live is_saved_design_unreadable = @saver.is_unreadable

pub var design = @saver.saved_design
pub live report = Report(@design)
pub live station = @design.station()
pub live rail_length = @design.track.length

// This only differs from `design` during a gesture, when it's the design from before that.
var settled = @saver.saved_design
var history = undo.History<Design>.new()

var chosen: Handle? = none

// A handle is no longer selected once the design has lost it.
pub live selected = if @chosen is some(handle) and @design.place_of(handle) is not none {
  @chosen
} else {
  none
}

// This counts the gestures that have ended. A drag goes on only while it stays the same, so any
// other edit, an undo or Escape lets go of the handle.
pub var gestures_ended = 0

pub live can_undo = @history.can_undo()
pub live can_redo = @history.can_redo()

pub fn adjust(change: fn(edit Design)) { change(edit @design) }

pub fn settle() {
  @gestures_ended += 1
  if @design == @settled { return }
  @history.record(@settled)
  @settled = @design
  @saver.receive(@settled, :change)
}

pub fn cancel() { replace_with(@settled) }

pub fn select(handle: Handle?) { @chosen = handle }

// Starts a gesture with a new point, which is selected. It's none if there's no room for it.
pub fn begin_with_point(point: Point) -> Handle? {
  settle()
  index = try @design.track.add(point)
  @chosen = :point(index)
  @chosen
}

// Makes a change as a step of its own.
pub fn apply(change: fn(edit Design)) {
  settle()
  change(edit @design)
  settle()
}

// Opens an example or a kept design.
pub fn load(other: Design) {
  settle()
  @chosen = none
  if other == @design { return }
  @history.record(@design)
  switch_to(other, :menu)
}

// Shows a link's design as the page opens.
pub fn visit_link(shared: Design) {
  @history.record(@design)
  switch_to(shared, :link)
}

pub fn step_back() {
  settle()
  if @history.undo(edit @settled) { switch_to(@settled, :history) }
}

pub fn step_forward() {
  settle()
  if @history.redo(edit @settled) { switch_to(@settled, :history) }
}

// Undo would erase the other tab's work, so the history goes.
fn follow_other_tab() {
  @history.clear()
  switch_to(@saver.saved_design, :other_tab)
}

fn switch_to(take other: Design, cause: saving.Cause) {
  replace_with(other)
  @saver.receive(@settled, cause)
}

// Points are known by their order, so with more or fewer of them, the selection could mean another.
fn replace_with(take other: Design) {
  if other.track.points.size != @design.track.points.size { @chosen = none }
  @design = other
  @settled = @design
  @gestures_ended += 1
}
