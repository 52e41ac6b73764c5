// The planner's own designs that an example or a link has taken the place of.
import json { Json }
import ./design { Design }
import ./examples

// The oldest comes first.
pub type Shelf { pub readonly designs: List<Design> }

pub Shelf is Json

pub fn Shelf.new() -> Shelf { Shelf { designs: [] } }

// An example needs no keeping, since it's always on offer.
pub fn Shelf.keep(edit self, design: Design) {
  claim @designs.has(design) or examples.designs.has(design)

  // Nothing that was kept is ever dropped, changed or renumbered.
  claim @designs == old @designs or @designs == old @designs + [design]

  if not @designs.has(design) and not examples.designs.has(design) { @designs.push(design) }
}
