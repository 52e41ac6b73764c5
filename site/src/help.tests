// The "How it works" dialog.
import test_tabs { css, open_tab }
import ./helpers { figures, is_inside, open_paused, text_of }

with test_tabs

test "the help gives each check's limits" {
  tab = open_paused()
  tab.click("How it works")
  for words in [
    "1 mm short",
    "exactly on your limit can fail",
    "it stops at 1,800",
    "It's 0 if no interval up to 60.0 s keeps the gap",
    "From 30 to 80 m",
    "at least 0.20 m less than its length",
    "0.50 m/s from when its doors start to open until they're shut",
    "pull sideways by up to 1.5 m/s²",
  ] {
    expect tab.has_text(css("dialog"), words)
  }
}

test "the help explains a late cabin" {
  tab = open_paused()
  tab.click("How it works")
  expect tab.texts(css("dialog dt")).has("Late by")
  expect text_of(tab, "dialog dd").contains("Every fifth cabin lets go that long after it's due")
}

test "the page's keys do what the help says" {
  tab = open_tab("/")
  tab.press("p")
  expect tab.is_visible("Play")
  tab.press_in("Doors open", "shift+right")
  tab.press("ctrl+z")
  expect figures(tab)[1] == "34.5 s"
  tab.press("ctrl+shift+z")
  expect figures(tab)[1] == "32.0 s"
  tab.press("?")
  expect tab.count(css("dialog")) == 1
  tab.press("escape")
  expect tab.count(css("dialog")) == 0
}

test "the help opens at its top, though it's longer than the window" {
  set_time_limit(2m)
  tab = open_paused()
  tab.resize(390, 700)
  tab.click("How it works")
  expect is_inside(tab.bounding_box(css("dialog h2")), tab.bounding_box(css("dialog")))
}
