// Copying a link to a design, and opening one.
import test_tabs { css, open_tab }
import ./helpers {
  copy_link, everyday_figures, figures, load_example, open_paused, pinched_figures,
}

with test_tabs

fn link_to_pinched_bend() -> Text {
  tab = open_tab("/", browser: "friend")
  load_example(tab, "Puzzle: the pinched bend")
  link = copy_link(tab)
  expect tab.is_visible("A link to this design is on your clipboard.")
  link
}

test "a link shows its design, without saving it over one's own" {
  tab = open_paused()
  tab.type("Interval", "9000")
  tab.visit(link_to_pinched_bend())
  expect figures(tab) == pinched_figures
  expect figures(open_paused())[0] == "0.52 m"
  tab.click("Undo")
  expect figures(tab)[0] == "0.52 m"
}

test "a change to a shared design is kept through a reload" {
  tab = open_paused(link_to_pinched_bend())
  tab.type("Door movement", "2000")
  tab.reload()
  expect figures(tab) == ["Crash", "40.8 s", "352"]
}

test "a link that's been cut short says so" {
  tab = open_paused(link_to_pinched_bend().first_bytes(60))
  expect figures(tab) == everyday_figures
  expect tab.count(css(".toast[data-kind=error]")) == 1
}
