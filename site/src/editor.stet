// The design that's on the screen, and its history.
//
// A gesture changes the design many times, and then `settle`s, which makes it one step to undo.
import extra/undo
import ./rules/design { Design }
import ./rules/examples { Example }
import ./rules/report { Report }

pub var design = Example.everyday.design()
pub live report = Report(@design)

// The design as it was before the gesture that's under way.
var settled = Example.everyday.design()
var history = undo.History<Design>.new()

pub live can_undo = @history.can_undo()
pub live can_redo = @history.can_redo()

pub fn adjust(change: fn(edit Design)) { change(edit @design) }

pub fn settle() {
  if @design == @settled { return }
  @history.record(@settled)
  @settled = @design
}

// Makes a change as a step of its own.
pub fn apply(change: fn(edit Design)) {
  settle()
  change(edit @design)
  settle()
}

pub fn load(other: Design) { apply(it => it = other) }

pub fn step_back() {
  settle()
  @history.undo(edit @design)
  @settled = @design
}

pub fn step_forward() {
  settle()
  @history.redo(edit @design)
  @settled = @design
}
