import test_tabs { BrowserTab, css, open_tab }

// No time passes before the pause, so the preview is at its first moment.
pub fn open_paused(address: Str = "/") -> BrowserTab {
  tab = open_tab(address)
  tab.click("Pause")
  tab
}

pub fn text_of(tab: BrowserTab, selector: Str) -> Text { tab.texts(css(selector)).join(" | ") }
