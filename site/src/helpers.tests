import test_tabs { BoundingBox, BrowserTab, css, open_tab }

// No time passes before the pause, so the preview is at its first moment.
pub fn open_paused(address: Str = "/") -> BrowserTab {
  tab = open_tab(address)
  tab.click("Pause")
  tab
}

pub fn text_of(tab: BrowserTab, selector: Str) -> Text { tab.texts(css(selector)).join(" | ") }

pub fn load_example(tab: BrowserTab, title: Str) {
  tab.click("Examples")
  tab.click(title)
}

// The tightest gap, the boarding time and the most cabins an hour.
pub fn figures(tab: BrowserTab) -> List<Text> { tab.texts(css(".figure strong")) }

pub fn verdict(tab: BrowserTab) -> Text { text_of(tab, ".results .badge") }

// The title of each figure that fails, and then the line of each other check that does.
pub fn problems(tab: BrowserTab) -> List<Text> { tab.texts(css(".figure.bad h3, .results li.bad")) }

// The text of each notice, without its button's.
pub fn notices(tab: BrowserTab) -> List<Text> {
  tab.texts(css(".toast")).map(text => text.replace(" ×", ""))
}

// The text of each error, without its ×, or the hint of a key that leads to its button.
pub fn errors(tab: BrowserTab) -> List<Text> {
  tab.texts(css(".toast[data-kind=error]")).map(text => text.replace(" ×", "").replace(" F8", ""))
}

// Where a handle says that it is, with plain spaces, as the tab gives any other text.
pub fn reading(tab: BrowserTab, handle: Str) -> Text {
  (tab.attribute(handle, "aria-description") else "").replace("\u{a0}", " ")
}

pub fn enter(tab: BrowserTab, handle: Str, field: Str, amount: Str) {
  tab.focus(handle)
  tab.type(field, amount)
  tab.press("enter")
}

// The doors are fully open from 15.2 m to 29 m, but the doorway is only beside this platform from
// 19 m to 25 m. In the everyday design, nothing tells open doors from boarding.
pub fn open_with_short_platform() -> BrowserTab {
  tab = open_paused()
  enter(tab, "Platform start", "Place", "18.5")
  enter(tab, "Platform end", "Place", "25.5")
  tab
}

pub fn are_apart(boxes: [BoundingBox]) -> Bool {
  for i, box in boxes {
    if boxes[..i].any(other => box.overlaps(other)) { return false }
  }

  true
}

// Text can stand a little proud of its line, so this allows a pixel.
pub fn is_inside(inner: BoundingBox, outer: BoundingBox) -> Bool {
  inner.x >= outer.x - 1.0
    and inner.y >= outer.y - 1.0
    and inner.x + inner.width <= outer.x + outer.width + 1.0
    and inner.y + inner.height <= outer.y + outer.height + 1.0
}
