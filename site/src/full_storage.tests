import json
import random
import test_tabs { BrowserTab, open_blank_tab, role, wait }
import ./helpers {
  errors, kept_summaries, link_start, link_to, load_example, saved_design, shelf_text, store_design,
}
import ./rules/design { Design }
import ./rules/examples { Example }
import ./rules/shelf { Shelf }

with test_tabs

// How many characters the browser lets a site store, in its keys and their values together.
const quota = 5_242_880

// Unlike `set_storage_full`, this is how a real browser is full: a text can still be replaced by
// one that's no longer.
fn fill_storage(tab: BrowserTab, room: Int = 0) {
  tab.store(:local, "filler", "")
  used = tab.stored_keys(:local).sum(key => key.size + (tab.stored(:local, key) else "").size)
  tab.store(:local, "filler", "x".repeat(quota - used - room))
}

fn free_storage(tab: BrowserTab) {
  tab.set_storage_full(false)
  tab.store(:local, "filler", none)
}

const mine = Design { ..Example.step_free.design(), interval: 21_000 }
const shared = Design { ..Example.everyday.design(), interval: 12_000 }

const not_saved =
  "What's on the screen isn't saved, since there's no room to keep your own design. Try again"

fn open_mine_with_full_storage() -> BrowserTab {
  tab = open_blank_tab()
  tab.set_frame_rate(1)
  store_design(tab, mine)
  fill_storage(tab)
  tab.visit("/")
  tab
}

test "with full storage, an example opens and can be changed, and a reload brings back one's own" {
  set_time_limit(2m)
  tab = open_mine_with_full_storage()
  load_example(tab, "Everyday")
  expect saved_design(tab) == mine
  expect tab.value("Interval") == "10000" and errors(tab) == [not_saved]
  tab.press_in("Doors open", "right")
  expect tab.value("Place") == "14.1" and errors(tab) == [not_saved]
  tab.reload()
  expect (tab.value("Interval"), tab.value("Cabin")) == ("21000", "large") and errors(tab) == []
}

test "a changed link isn't saved until there's room to keep one's own design" {
  set_time_limit(2m)
  tab = open_mine_with_full_storage()
  tab.visit(link_to(shared))
  tab.type("Late by", "1000")
  expect saved_design(tab) == mine
  expect errors(tab) == [not_saved]
  free_storage(tab)
  tab.type("Late by", "1500")
  expect errors(tab) == []
  tab.reload()
  expect (tab.value("Interval"), tab.value("Late by")) == ("12000", "1500")
  expect kept_summaries(tab) == ["44 m, 6 points, 15 seats, one every 21.0 s"]
}

test "a link that can't keep one's design says so at once, and a reload leaves it" {
  set_time_limit(2m)
  tab = open_mine_with_full_storage()
  tab.visit(link_to(shared))
  wait(1m)
  expect tab.value("Interval") == "12000" and errors(tab) == [not_saved]
  tab.reload()
  expect tab.value("Interval") == "21000"
}

test "the error comes back with each change, until trying again finds room" {
  set_time_limit(2m)
  tab = open_mine_with_full_storage()
  load_example(tab, "Everyday")
  tab.click("Dismiss")
  wait(1s)
  expect errors(tab) == []
  tab.type("Interval", "12000")
  tab.click("Try again")
  wait(1s)
  expect errors(tab) == [not_saved] and saved_design(tab) == mine
  free_storage(tab)
  tab.click("Try again")
  wait(1s)
  expect errors(tab) == [] and stored_designs(tab) == [mine, shared]
}

test "with full storage, going back to one's own design lets its changes be saved again" {
  set_time_limit(2m)
  tab = open_mine_with_full_storage()
  load_example(tab, "Everyday")
  if each(false, true) { tab.click("Undo") } else { load_example(tab, "Your design 1") }
  fill_storage(tab, room: 280)
  tab.type("Interval", "22000")
  expect stored_designs(tab) == [Design { ..mine, interval: 22_000 }] and errors(tab) == []
  tab.click("Undo")
  expect stored_designs(tab) == [mine] and errors(tab) == []
}

test "a changed example that was held back is kept too, when another takes its place" {
  set_time_limit(2m)
  tab = open_mine_with_full_storage()
  load_example(tab, "Everyday")
  tab.type("Interval", "12000")
  free_storage(tab)
  load_example(tab, "Rush hour")
  expect stored_designs(tab) == [mine, shared, Example.rush_hour.design()]
}

// What would still be there if every tab were closed.
fn stored_designs(tab: BrowserTab) -> List<Design> {
  shelf = json.try_decode<Shelf>(shelf_text(tab) else "") else Shelf()
  if saved_design(tab) is some(saved) { shelf.designs + [saved] } else { shelf.designs }
}

// The interval tells all the designs here apart.
fn shows_saved_design(tab: BrowserTab) -> Bool {
  tab.value("Interval") == "{saved_design(tab)?.interval else 0}"
}

// After `fill` there's no room for another design, and after `block` nothing can be saved at all.
type Step =
  | example
  | kept_design
  | link
  | change
  | undo
  | redo
  | reload
  | fill
  | block
  | free
  | change_elsewhere
  | link_elsewhere

// Starts with one's own design saved, and the storage full.
fn expect_nothing_lost(steps: [Step]) {
  tab = open_mine_with_full_storage()
  other = open_blank_tab()
  other.set_frame_rate(1)
  var has_room = false

  // The designs that were saved when an example or a link was opened. Only
  // changing one of them lets the page forget it.
  var owed = List<Design>()
  for i, step in steps {
    before = saved_design(tab) else panic("a design is always saved")
    if step == :change_elsewhere or (step == :change and shows_saved_design(tab)) {
      owed.retain(design => design != before)
    } else if step is (:example | :kept_design | :link) and not examples.designs.has(before) {
      owed.push(before)
    }

    match step {
      :example => load_example(tab, "Everyday")
      :kept_design =>
        load_example(tab, if kept_summaries(tab).is_empty() { "Everyday" } else { "Your design 1" })
      :link => tab.visit(link_to(shared))
      :change => tab.type("Interval", "{30_000 + 100 * i}")
      :undo => tab.press("ctrl+z")
      :redo => tab.press("ctrl+shift+z")
      :reload => tab.reload()

      // Once the page has saved, Stet has some notes in storage that a test can't list.
      :fill => fill_storage(tab, room: 280)
      :block => tab.set_storage_full(true)
      :free => free_storage(tab)
      :change_elsewhere => {
        other.visit("/")
        other.type("Interval", "{40_000 + 100 * i}")
      }
      :link_elsewhere => other.visit(link_to(shared))
    }

    wait(100ms)
    if step is (:fill | :block | :free) { has_room = step == :free }
    stored = stored_designs(tab)
    expect owed.all(design => stored.has(design))

    // The screen is saved, or can be had again from the address, or the page says that it isn't.
    is_safe = shows_saved_design(tab) or tab.address().contains(link_start)
    expect is_safe or errors(tab) == [not_saved] or tab.count(role(:alert)) > 0
    if is_safe { expect errors(tab) == [] }
    if step == :change and has_room { expect shows_saved_design(tab) }
  }
}

test "however the storage fills and empties, no example or link costs a design that was saved" {
  set_time_limit(2m)
  var rng = random.new(each(0..6))
  likelier: List<Step> = [:example, :change, :undo, :fill]
  choices = Step.all + likelier
  expect_nothing_lost(List.filled_by(20, _ => choices[rng.below(choices.size)]))
}

test "nor does one that comes back by Undo or Redo, or that meets another tab's save" {
  set_time_limit(2m)
  expect_nothing_lost(
    each<List<Step>>(
      [:example, :undo, :redo, :change, :free, :change],
      [:link, :change, :kept_design, :undo, :reload],
      [:link, :free, :link_elsewhere, :change],
      [:block, :change, :example, :free, :change],
      [:block, :change, :free, :change_elsewhere, :example],
    )
  )
}
