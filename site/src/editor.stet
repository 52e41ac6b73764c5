// The design that's on the screen, and its history.
//
// A gesture changes the design many times, and then `settle`s, which makes it one step to undo.
import extra/undo
import ./rules/design { Design, Handle }
import ./rules/examples { Example }
import ./rules/report { Report }
import ./rules/track { Point }

pub var design = Example.everyday.design()
pub live report = Report(@design)

// The design as it was before the gesture that's under way.
var settled = Example.everyday.design()
var history = undo.History<Design>.new()

var chosen: Handle? = none

// A handle is no longer selected once the design has lost it.
pub live selected = if @chosen is some(handle) and @design.place_of(handle) is not none {
  @chosen
} else {
  none
}

// This counts the gestures that have ended. A drag goes on only while it stays the same, so any
// other edit, an undo or Escape lets go of the handle.
pub var gestures_ended = 0

pub live can_undo = @history.can_undo()
pub live can_redo = @history.can_redo()

pub fn adjust(change: fn(edit Design)) { change(edit @design) }

pub fn settle() {
  @gestures_ended += 1
  if @design == @settled { return }
  @history.record(@settled)
  @settled = @design
}

pub fn cancel() { replace_with(@settled) }

pub fn select(handle: Handle?) { @chosen = handle }

// Starts a gesture with a new point, which is selected. Returns false if there's no room for it.
pub fn begin_with_point(point: Point) -> Bool {
  settle()
  index = @design.track.add(point) else return false
  @chosen = :point(index)
  true
}

// Makes a change as a step of its own.
pub fn apply(change: fn(edit Design)) {
  settle()
  change(edit @design)
  settle()
}

pub fn load(other: Design) {
  apply(it => it = other)
  @chosen = none
}

pub fn step_back() {
  settle()
  @history.undo(edit @settled)
  replace_with(@settled)
}

pub fn step_forward() {
  settle()
  @history.redo(edit @settled)
  replace_with(@settled)
}

// Points are known by their order, so with more or fewer of them, the selection could mean another.
fn replace_with(take other: Design) {
  if other.track.points.size != @design.track.points.size { @chosen = none }
  @design = other
  @settled = @design
  @gestures_ended += 1
}
