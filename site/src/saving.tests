import test_tabs { css, open_tab, wait }
import ./helpers { figures, load_example, open_paused }

with test_tabs

const everyday: List<Text> = ["0.82 m", "34.5 s", "400"]
const pinched: List<Text> = ["Crash", "39.8 s", "352"]

test "a design is still there after a reload, and so is an undo" {
  tab = open_paused()
  load_example(tab, "Puzzle: the pinched bend")
  tab.reload()
  expect figures(tab) == pinched
  load_example(tab, "Everyday")
  tab.click("Undo")
  tab.reload()
  expect figures(tab) == pinched
}

test "two tabs follow each other, and neither can undo the other's work" {
  (first, second) = (open_paused(), open_paused())
  first.type("Door movement", "2000")
  wait(1s)
  second.type("Interval", "9000")
  wait(1s)
  expect figures(first) == ["0.52 m", "35.5 s", "400"] and figures(second) == figures(first)
  expect first.is_disabled("Undo")
}

test "a saved design that breaks a rule isn't used" {
  tab = open_paused()
  tab.type("Interval", "9000")
  saved = tab.stored(:local, "design") else ""
  expect saved.contains(`"speed":400`)
  tab.store(:local, "design", saved.replace(`"speed":400`, `"speed":0`))
  tab.reload()
  expect figures(tab) == everyday
}

fn link_to_pinched_bend() -> Text {
  tab = open_tab("/", browser: "friend")
  load_example(tab, "Puzzle: the pinched bend")
  tab.click("Copy link")
  expect tab.is_visible("A link to this design is on your clipboard.")
  (_, query) = (tab.copied() else "").cut('?')
  "/?{query else ""}"
}

test "a link shows its design, without saving it over one's own" {
  tab = open_paused()
  tab.type("Interval", "9000")
  tab.visit(link_to_pinched_bend())
  expect figures(tab) == pinched
  expect figures(open_paused())[0] == "0.52 m"
  tab.click("Undo")
  expect figures(tab)[0] == "0.52 m"
}

test "a change to a shared design is kept through a reload" {
  tab = open_paused(link_to_pinched_bend())
  tab.type("Door movement", "2000")
  tab.reload()
  expect figures(tab) == ["Crash", "40.8 s", "352"]
}

test "a link that's been cut short says so" {
  tab = open_paused(link_to_pinched_bend().first_bytes(60))
  expect figures(tab) == everyday
  expect tab.count(css(".toast[data-kind=error]")) == 1
}
