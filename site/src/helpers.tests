// What the page tests share.
import json
import test_tabs { BoundingBox, BrowserTab, css, open_blank_tab }
import ./rules/design { Design }
import ./rules/examples { Example }

// No time passes before the pause, so the preview is at its first moment.
pub fn open_paused(
  address: Str = "/",
  saved: Design? = none,
  width: Int? = none,
  has_touch_screen: Bool = false,
) -> BrowserTab {
  tab = open_blank_tab()
  if has_touch_screen { tab.add_touch_screen() }
  if width is some(pixels) { tab.resize(pixels, 1000) }
  if saved is some(design) { store_design(tab, design) }
  tab.visit(address)
  tab.click("Pause")
  tab
}

// People's browsers and links already hold these names, so they aren't taken from the page's code.
const design_key = "design"
const shelf_key = "shelf"
pub const link_start = "/?design="

pub fn link_to(design: Design) -> Text { link_to_text(json.encode(design)) }
pub fn link_to_text(text: Str) -> Text { "{link_start}{text}" }

// Presses Copy link, and returns an address that another tab can open.
pub fn copy_link(tab: BrowserTab) -> Text {
  tab.click("Copy link")
  (_, query) = (tab.copied() else "").cut('?')
  "/?{query else ""}"
}

// A page that's open takes these as another tab's writes.
pub fn store_design(tab: BrowserTab, design: Design) { store_design_text(tab, json.encode(design)) }
pub fn store_design_text(tab: BrowserTab, text: Str) { tab.store(:local, design_key, text) }
pub fn store_shelf_text(tab: BrowserTab, text: Str) { tab.store(:local, shelf_key, text) }

// The text of a shelf that holds one design.
pub fn shelf_of(design_text: Str) -> Text { `{"designs":[` + design_text + "]}" }

pub fn saved_text(tab: BrowserTab) -> Text? { tab.stored(:local, design_key) }
pub fn shelf_text(tab: BrowserTab) -> Text? { tab.stored(:local, shelf_key) }
pub fn saved_design(tab: BrowserTab) -> Design? { json.try_decode<Design>(try saved_text(tab)) }

// Where the page can find a design that it didn't make in this visit.
pub type Source = saved | kept | link

// The text needn't be one that the page can read.
pub fn open_from(source: Source, text: Str) -> BrowserTab {
  tab = open_blank_tab()
  tab.set_frame_rate(1)
  if source == :saved { store_design_text(tab, text) }
  if source == :kept { store_shelf_text(tab, shelf_of(text)) }
  tab.visit(if source == :link { link_to_text(text) } else { "/" })
  if source == :kept { load_example(tab, "Your design 1") }
  tab
}

// The line under each kept design in the Examples menu.
pub fn kept_summaries(tab: BrowserTab) -> List<Text> {
  tab.click("Examples")
  summaries = tab.texts(css(".example small"))
  tab.press("escape")
  summaries[Example.all.size..]
}

pub fn text_of(tab: BrowserTab, selector: Str) -> Text { tab.texts(css(selector)).join(" | ") }

pub fn path_of(tab: BrowserTab, selector: Str) -> Text { tab.attribute(css(selector), "d") else "" }

pub fn load_example(tab: BrowserTab, title: Str) {
  tab.click("Examples")
  tab.click(title)
}

// The tightest gap, the boarding time and the most cabins an hour.
pub fn figures(tab: BrowserTab) -> List<Text> { tab.texts(css(".figure strong")) }

pub const everyday_figures: List<Text> = ["0.82 m", "34.5 s", "400"]
pub const pinched_figures: List<Text> = ["Crash", "39.8 s", "352"]

pub fn verdict(tab: BrowserTab) -> Text { text_of(tab, ".results .badge") }

pub fn lateness_shown(tab: BrowserTab) -> Text { text_of(tab, "#setting-late_by + .amount") }

// The title of each figure that fails, and then the line of each other check that does.
pub fn problems(tab: BrowserTab) -> List<Text> { tab.texts(css(".figure.bad h3, .results li.bad")) }

// The text of each notice, without its button's.
pub fn notices(tab: BrowserTab) -> List<Text> {
  tab.texts(css(".toast")).map(text => text.replace(" ×", ""))
}

// The text of each error, without its ×, or the hint of a key that leads to its button.
pub fn errors(tab: BrowserTab) -> List<Text> {
  tab.texts(css(".toast[data-kind=error]")).map(text => text.replace(" ×", "").replace(" F8", ""))
}

pub const unreadable_design =
  "Your saved design couldn't be read. Your next change will replace it."

pub const unreadable_link = "That link's design couldn't be read, so this is your own."

// Where a handle says that it is, with plain spaces, as the tab gives any other text.
pub fn reading(tab: BrowserTab, handle: Str) -> Text {
  (tab.attribute(handle, "aria-description") else "").replace("\u{a0}", " ")
}

pub fn enter(tab: BrowserTab, handle: Str, field: Str, amount: Str) {
  tab.focus(handle)
  tab.type(field, amount)
  tab.press("enter")
}

// The doors are fully open from 15.2 m to 29 m, but the doorway is only beside this platform from
// 19 m to 25 m. In the everyday design, nothing tells open doors from boarding.
pub fn open_with_short_platform() -> BrowserTab {
  tab = open_paused()
  enter(tab, "Platform start", "Place", "18.5")
  enter(tab, "Platform end", "Place", "25.5")
  tab
}

pub const cabin_fields: List<Text> = ["Seats", "Length", "Width", "Doorway"]

pub fn own_figures(tab: BrowserTab) -> List<Text> { cabin_fields.map(field => tab.value(field)) }

pub fn type_figure(tab: BrowserTab, field: Str, amount: Str) {
  tab.type(field, amount)
  tab.press("enter")
}

// Chooses "My own" cabin, and types into as many of its fields as there are amounts.
pub fn open_with_cabin(amounts: [Str]) -> BrowserTab {
  tab = open_paused()
  tab.type("Cabin", "own")
  for i, amount in amounts { type_figure(tab, cabin_fields[i], amount) }
  tab
}

pub fn are_apart(boxes: [BoundingBox]) -> Bool {
  for i, box in boxes {
    if boxes[..i].any(other => box.overlaps(other)) { return false }
  }

  true
}

// Text can stand a little proud of its line, so this allows a pixel.
pub fn is_inside(inner: BoundingBox, outer: BoundingBox) -> Bool {
  inner.x >= outer.x - 1.0
    and inner.y >= outer.y - 1.0
    and inner.x + inner.width <= outer.x + outer.width + 1.0
    and inner.y + inner.height <= outer.y + outer.height + 1.0
}
