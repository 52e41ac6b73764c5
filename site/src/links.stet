// A link holds a whole design, as JSON in the page's address.
import json
import router
import ./rules/design { Design }

pub type Link = absent | unreadable | shared(Design)

// Stet has a query's name written out in an address, so these two can't share a constant.
pub fn href(design: Design) -> Href { "?design={json.encode(design)}" }
fn text_in_address() -> Text? { router.query("design") }

pub fn in_address() -> Link {
  text = text_in_address() else return :absent
  design = json.try_decode<Design>(text) else return :unreadable
  :shared(design)
}

// Takes any link out of the address, so that a reload doesn't open it again.
pub fn leave() {
  if text_in_address() is not none { router.replace("?") }
}
