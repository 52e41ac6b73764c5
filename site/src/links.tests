// Copying a link to a design, and opening one.
import json
import test_tabs { open_tab }
import ./helpers {
  copy_link, errors, everyday_figures, figures, kept_summaries, link_to, load_example, notices,
  open_from, open_paused, pinched_figures, saved_design, saved_text, shelf_of, shelf_text,
  unreadable_design, unreadable_link,
}
import ./rules/design { Design }
import ./rules/examples { Example }

with test_tabs

fn link_to_pinched_bend() -> Text {
  tab = open_tab("/", browser: "friend")
  load_example(tab, "Puzzle: the pinched bend")
  link = copy_link(tab)
  expect tab.is_visible("A link to this design is on your clipboard.")
  link
}

test "a link shows its design, without saving it over one's own" {
  tab = open_paused()
  tab.type("Interval", "9000")
  tab.visit(link_to_pinched_bend())
  expect figures(tab) == pinched_figures
  expect figures(open_paused())[0] == "0.52 m"
  tab.click("Undo")
  expect figures(tab)[0] == "0.52 m"
}

test "a link to the saved design does nothing, and a link to another keeps the saved one" {
  own = Design { ..Example.everyday.design(), interval: 9000 }
  tab = open_paused()
  tab.type("Interval", "9000")
  tab.visit(link_to(own))
  expect notices(tab) == [] and tab.is_disabled("Undo") and kept_summaries(tab) == []
  tab.visit(link_to(Design { ..own, interval: 12_000 }))
  expect tab.value("Interval") == "12000"
  expect notices(tab)
    == ["This is a shared design. Undo brings back your own, and so does Examples."]
  expect kept_summaries(tab) == ["44 m, 2 points, 10 seats, one every 9.0 s"]
  expect shelf_text(tab) == shelf_of(json.encode(own)) and saved_design(tab) == own
}

test "a change to a shared design is kept through a reload" {
  tab = open_paused(link_to_pinched_bend())
  tab.type("Door movement", "2000")
  tab.reload()
  expect figures(tab) == ["Crash", "40.8 s", "352"]
}

test "a link that's been cut short says so" {
  tab = open_paused(link_to_pinched_bend().first_bytes(60))
  expect figures(tab) == everyday_figures
  expect errors(tab) == [unreadable_link]
}

test "if neither a link nor the saved design can be read, the page shows Everyday and says both" {
  tab = open_from(:saved, `{`)
  tab.visit(link_to_pinched_bend().first_bytes(60))
  expect figures(tab) == everyday_figures and saved_text(tab) == `{`
  expect errors(tab)
    == ["That link's design couldn't be read, so this is Everyday.", unreadable_design]
}
