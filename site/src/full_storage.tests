import json
import test_tabs { BrowserTab, css, open_blank_tab }
import ./helpers { errors, load_example }
import ./rules/design { Design }
import ./rules/examples { Example }

with test_tabs

// How many characters the browser lets a site store, in its keys and their values together.
const quota = 5_242_880

// Unlike `set_storage_full`, this is how a real browser is full: a text can still be replaced by
// one that's no longer.
fn fill_storage(tab: BrowserTab) {
  tab.store(:local, "filler", "")
  used = tab.stored_keys(:local).sum(key => key.size + (tab.stored(:local, key) else "").size)
  tab.store(:local, "filler", "x".repeat(quota - used))
}

fn free_storage(tab: BrowserTab) { tab.store(:local, "filler", none) }

fn saved_design(tab: BrowserTab) -> Design? {
  json.try_decode<Design>(try tab.stored(:local, "design"))
}

fn link_to(design: Design) -> Text { "/?design={json.encode(design)}" }

const mine = Design { ..Example.step_free.design(), interval: 21_000 }
const shared = Design { ..Example.everyday.design(), interval: 12_000 }

const not_saved =
  "What's on the screen isn't saved, since there's no room to keep your own design. Try again"

fn open_mine_with_full_storage() -> BrowserTab {
  tab = open_blank_tab()
  tab.set_frame_rate(1)
  tab.store(:local, "design", json.encode(mine))
  fill_storage(tab)
  tab.visit("/")
  tab
}

// The line under each kept design in the Examples menu.
fn kept_summaries(tab: BrowserTab) -> List<Text> {
  tab.click("Examples")
  summaries = tab.texts(css(".example small"))
  tab.press("escape")
  summaries[Example.all.size..]
}

test "with full storage, an example opens and can be changed, and a reload brings back one's own" {
  set_time_limit(2m)
  tab = open_mine_with_full_storage()
  load_example(tab, "Everyday")
  expect saved_design(tab) == mine
  expect tab.value("Interval") == "10000" and errors(tab) == [not_saved]
  tab.press_in("Doors open", "right")
  expect tab.value("Place") == "14.1" and errors(tab) == [not_saved]
  tab.reload()
  expect (tab.value("Interval"), tab.value("Cabin")) == ("21000", "large") and errors(tab) == []
}

test "a changed link isn't saved until there's room to keep one's own design" {
  set_time_limit(2m)
  tab = open_mine_with_full_storage()
  tab.visit(link_to(shared))
  tab.type("Late by", "1000")
  expect saved_design(tab) == mine
  expect errors(tab) == [not_saved]
  free_storage(tab)
  tab.type("Late by", "1500")
  expect errors(tab) == []
  tab.reload()
  expect (tab.value("Interval"), tab.value("Late by")) == ("12000", "1500")
  expect kept_summaries(tab) == ["44 m, 6 points, 15 seats, one every 21.0 s"]
}
