// The saved design and the kept ones, while storage has room. full_storage.tests has the rest.
import json
import random
import test_tabs { css, open_blank_tab, wait }
import ./helpers {
  errors, everyday_figures, figures, link_to, load_example, open_from, open_paused, pinched_figures,
  saved_design, saved_text, shelf_of, shelf_text, store_design_text, store_shelf_text,
  unreadable_design,
}
import ./rules/design { Design }
import ./rules/examples { Example }

with test_tabs

test "a design is still there after a reload, and so is an undo" {
  tab = open_paused()
  load_example(tab, "Puzzle: the pinched bend")
  tab.reload()
  expect figures(tab) == pinched_figures
  load_example(tab, "Everyday")
  tab.click("Undo")
  tab.reload()
  expect figures(tab) == pinched_figures
}

test "two tabs follow each other, and neither can undo the other's work" {
  (first, second) = (open_paused(), open_paused())
  first.type("Door movement", "2000")
  wait(1s)
  second.type("Interval", "9000")
  wait(1s)
  expect figures(first) == ["0.52 m", "35.5 s", "400"] and figures(second) == figures(first)
  expect first.is_disabled("Undo")
}

test "a saved design that breaks a rule isn't used" {
  tab = open_paused()
  tab.type("Interval", "9000")
  saved = saved_text(tab) else ""
  expect saved.contains(`"speed":400`)
  store_design_text(tab, saved.replace(`"speed":400`, `"speed":0`))
  tab.reload()
  expect figures(tab) == everyday_figures
}

test "a saved design that can't be read is reported, and stays until the next change" {
  damaged = json.encode(Example.rush_hour.design()).replace(`"speed":490`, `"speed":0`)
  tab = open_from(:saved, damaged)
  expect figures(tab) == everyday_figures and errors(tab) == [unreadable_design]
  expect saved_text(tab) == damaged
  tab.type("Interval", "9000")
  tab.reload()
  expect figures(tab)[0] == "0.52 m" and errors(tab) == []
}

type Arrival = plain | by_link | by_broken_link | already_open

test "the page reports its saved text just when it can't be read, and leaves it as it was" {
  set_time_limit(2m)
  good = json.encode(Example.rush_hour.design())
  (text, is_readable) = each<(Text?, Bool)>(
    (none, true),
    (good, true),
    ("", false),
    (good.first_bytes(60), false),
    (good.replace("12500", "40000"), false),
  )
  arrival = each(Arrival.all)
  tab = open_blank_tab()
  tab.set_frame_rate(1)
  if arrival == :already_open { tab.visit("/") }
  if text is some(saved) { store_design_text(tab, saved) }
  match arrival {
    :plain => tab.visit("/")
    :by_link => tab.visit(link_to(Choice.quick.design()))
    :by_broken_link => tab.visit(link_to(Choice.quick.design()).first_bytes(60))
    :already_open => {}
  }

  wait(100ms)
  expect errors(tab).count(error => error == unreadable_design) == if is_readable { 0 } else { 1 }
  expect saved_text(tab) == text

  // Nothing offers a design back that the page doesn't have.
  expect tab.texts(css(".toast")).any(toast => toast.contains("your own"))
    == (is_readable and arrival is (:by_link | :by_broken_link))
}

test "the page reports its kept designs just when they can't be read" {
  set_time_limit(2m)
  own = json.encode(Design { ..Example.everyday.design(), interval: 20_000 })
  good = shelf_of(own)
  (text, is_readable) = each<(Text?, Bool)>(
    (none, true),
    (good, true),
    (good.first_bytes(60), false),
    (good.replace("12000", "40000"), false),
  )
  arrival = each(Arrival.plain, Arrival.by_link, Arrival.already_open)
  tab = open_blank_tab()
  tab.set_frame_rate(1)

  // A link puts this design on the shelf, which mustn't hide that the shelf was unreadable.
  store_design_text(tab, own)
  if arrival == :already_open { tab.visit("/") }
  if text is some(saved) { store_shelf_text(tab, saved) }
  if arrival != :already_open {
    tab.visit(if arrival == :by_link { link_to(Choice.quick.design()) } else { "/" })
  }

  wait(100ms)
  expect errors(tab) == if is_readable { [] } else { ["Your kept designs couldn't be read."] }
  if arrival != :by_link { expect shelf_text(tab) == text }
}

test "one's own design outlasts a look at an example and a reload" {
  tab = open_paused()
  tab.type("Interval", "9000")
  load_example(tab, "Puzzle: the pinched bend")
  tab.reload()
  load_example(tab, "Your design 1")
  expect figures(tab) == ["0.52 m", "34.5 s", "400"]
}

// The designs here differ only in their interval. With so few, steps often come back to the same
// one.
table Choice | interval: Int {
  quick      | 9000
  usual      | 10_000
  slow       | 12_000
}

fn Choice.design(self) -> Design { Design { ..Example.everyday.design(), interval: @interval } }

type Step = choose(Choice) | follow_link(Choice) | undo | redo | reload

data ModelTab { shown: Int, link: Int? = none, past: List<Int> = [], future: List<Int> = [] }

fn opened(saved: Int?, link: Int?) -> ModelTab {
  own = saved else 10_000
  shown = link else own
  ModelTab { shown, link, past: if shown == own { [] } else { [own] } }
}

// Returns whether the step changed the design, which saves it.
fn ModelTab.take_step(edit self, step: Step, saved: Int?) -> Bool {
  match step {
    :follow_link(choice) => {
      self = opened(saved, choice.interval)
      return false
    }
    :reload => {
      self = opened(saved, @link)
      return false
    }
    :choose(choice) => {
      if choice.interval == @shown { return false }
      @past.push(@shown)
      @future.clear()
      @shown = choice.interval
    }
    :undo => {
      earlier = @past.pop() else return false
      @future.push(@shown)
      @shown = earlier
    }
    :redo => {
      later = @future.pop() else return false
      @past.push(@shown)
      @shown = later
    }
  }

  @link = none
  true
}

// Each step says whether it's taken in the second tab.
fn compare_with_model(steps: [(Bool, Step)]) {
  tabs = [open_blank_tab(), open_blank_tab()]
  var saved: Int? = none, models = [opened(none, none), opened(none, none)]
  for tab in tabs {
    tab.set_frame_rate(1)
    tab.visit("/")
  }

  for (is_second, step) in steps {
    index = if is_second { 1 } else { 0 }
    tab = tabs[index]
    match step {
      :choose(choice) => tab.type("Interval", "{choice.interval}")
      :follow_link(choice) => tab.visit(link_to(choice.design()))
      :undo => tab.press("ctrl+z")
      :redo => tab.press("ctrl+shift+z")
      :reload => tab.reload()
    }

    wait(100ms)
    if models[index].take_step(step, saved) and saved != models[index].shown {
      saved = models[index].shown
      models[1 - index] = opened(saved, none)
    }

    expect saved_design(tab).map(design => Int(design.interval)) == saved
    for i, model in models {
      expect tabs[i].value("Interval") == "{model.shown}"
      expect tabs[i].is_disabled("Undo") == model.past.is_empty()
      expect tabs[i].is_disabled("Redo") == model.future.is_empty()
    }
  }
}

// A page takes about a second to load, so this takes a few long walks in place of many short ones.
test "two tabs that edit, undo, reload and follow links agree with a plain model" {
  set_time_limit(2m)
  var rng = random.new(each(0..3))
  compare_with_model(List.filled_by(20, _ => {
    choice = Choice.all[rng.below(3)]
    step: Step = match rng.below(10) {
      0 => :follow_link(choice)
      1 => :reload
      2..=4 => :undo
      5..=6 => :redo
      else => :choose(choice)
    }

    (rng.below(4) == 0, step)
  }))
}

test "a tab that shows a link follows another tab's save, and doesn't go back to the link" {
  set_time_limit(2m)
  compare_with_model([
    (false, :follow_link(:quick)),
    (true, :follow_link(:quick)),
    (false, :undo),
    (true, :reload),
    (false, :redo),
    (true, :undo),
  ])
}

type Replacement = example | changed_link | redone_link | kept_design

test "whatever replaces one's own design, it can be brought back once Undo has forgotten it" {
  set_time_limit(2m)
  (first, second) = (open_paused(), open_paused())
  var made = List<Text>()
  for i, replacement in Replacement.all {
    made.push("{20_000 + 1000 * i}")
    first.type("Interval", made[i])
    wait(100ms)
    match replacement {
      :example => load_example(second, "Rush hour")
      :changed_link => {
        second.visit(link_to(Choice.quick.design()))
        second.type("Door movement", "2000")
      }
      :redone_link => {
        second.visit(link_to(Choice.slow.design()))
        second.press("ctrl+z")
        second.press("ctrl+shift+z")
      }
      :kept_design => load_example(second, "Your design 1")
    }

    wait(100ms)
    expect first.value("Interval") != made[i] and first.is_disabled("Undo")
  }

  second.close()
  first.reload()
  first.click("Pause")
  for i, interval in made {
    load_example(first, "Your design {i + 1}")
    expect first.value("Interval") == interval
  }
}
