import json
import random
import test_tabs { css, open_blank_tab, open_tab, wait }
import ./helpers {
  Source, copy_link, errors, figures, kept_summaries, link_to, link_to_text, load_example,
  open_from, open_paused, saved_design, saved_text, shelf_of, shelf_text, store_design_text,
  store_shelf_text,
}
import ./rules/design { Design }
import ./rules/examples { Example }

with test_tabs

const everyday: List<Text> = ["0.82 m", "34.5 s", "400"]
const pinched: List<Text> = ["Crash", "39.8 s", "352"]

test "a design is still there after a reload, and so is an undo" {
  tab = open_paused()
  load_example(tab, "Puzzle: the pinched bend")
  tab.reload()
  expect figures(tab) == pinched
  load_example(tab, "Everyday")
  tab.click("Undo")
  tab.reload()
  expect figures(tab) == pinched
}

test "two tabs follow each other, and neither can undo the other's work" {
  (first, second) = (open_paused(), open_paused())
  first.type("Door movement", "2000")
  wait(1s)
  second.type("Interval", "9000")
  wait(1s)
  expect figures(first) == ["0.52 m", "35.5 s", "400"] and figures(second) == figures(first)
  expect first.is_disabled("Undo")
}

test "a saved design that breaks a rule isn't used" {
  tab = open_paused()
  tab.type("Interval", "9000")
  saved = saved_text(tab) else ""
  expect saved.contains(`"speed":400`)
  store_design_text(tab, saved.replace(`"speed":400`, `"speed":0`))
  tab.reload()
  expect figures(tab) == everyday
}

const unreadable = "Your saved design couldn't be read. Your next change will replace it."

test "a saved design that can't be read is reported, and stays until the next change" {
  damaged = json.encode(Example.rush_hour.design()).replace(`"speed":490`, `"speed":0`)
  tab = open_from(:saved, damaged)
  expect figures(tab) == everyday and errors(tab) == [unreadable]
  expect saved_text(tab) == damaged
  tab.type("Interval", "9000")
  tab.reload()
  expect figures(tab)[0] == "0.52 m" and errors(tab) == []
}

fn link_to_pinched_bend() -> Text {
  tab = open_tab("/", browser: "friend")
  load_example(tab, "Puzzle: the pinched bend")
  link = copy_link(tab)
  expect tab.is_visible("A link to this design is on your clipboard.")
  link
}

test "a link shows its design, without saving it over one's own" {
  tab = open_paused()
  tab.type("Interval", "9000")
  tab.visit(link_to_pinched_bend())
  expect figures(tab) == pinched
  expect figures(open_paused())[0] == "0.52 m"
  tab.click("Undo")
  expect figures(tab)[0] == "0.52 m"
}

test "a change to a shared design is kept through a reload" {
  tab = open_paused(link_to_pinched_bend())
  tab.type("Door movement", "2000")
  tab.reload()
  expect figures(tab) == ["Crash", "40.8 s", "352"]
}

test "a link that's been cut short says so" {
  tab = open_paused(link_to_pinched_bend().first_bytes(60))
  expect figures(tab) == everyday
  expect tab.count(css(".toast[data-kind=error]")) == 1
}

type Arrival = plain | by_link | by_broken_link | already_open

test "the page reports its saved text just when it can't be read, and leaves it as it was" {
  set_time_limit(2m)
  good = json.encode(Example.rush_hour.design())
  (text, is_readable) = each<(Text?, Bool)>(
    (none, true),
    (good, true),
    ("", false),
    (good.first_bytes(60), false),
    (good.replace("12500", "40000"), false),
  )
  arrival = each(Arrival.all)
  tab = open_blank_tab()
  tab.set_frame_rate(1)
  if arrival == :already_open { tab.visit("/") }
  if text is some(saved) { store_design_text(tab, saved) }
  match arrival {
    :plain => tab.visit("/")
    :by_link => tab.visit(link_to(Choice.quick.design()))
    :by_broken_link => tab.visit(link_to(Choice.quick.design()).first_bytes(60))
    :already_open => {}
  }

  wait(100ms)
  expect errors(tab).count(error => error == unreadable) == if is_readable { 0 } else { 1 }
  expect saved_text(tab) == text

  // Nothing offers a design back that the page doesn't have.
  expect tab.texts(css(".toast")).any(toast => toast.contains("your own"))
    == (is_readable and arrival is (:by_link | :by_broken_link))
}

test "the page reports its kept designs just when they can't be read" {
  set_time_limit(2m)
  own = json.encode(Design { ..Example.everyday.design(), interval: 20_000 })
  good = shelf_of(own)
  (text, is_readable) = each<(Text?, Bool)>(
    (none, true),
    (good, true),
    (good.first_bytes(60), false),
    (good.replace("12000", "40000"), false),
  )
  arrival = each(Arrival.plain, Arrival.by_link, Arrival.already_open)
  tab = open_blank_tab()
  tab.set_frame_rate(1)

  // A link puts this design on the shelf, which mustn't hide that the shelf was unreadable.
  store_design_text(tab, own)
  if arrival == :already_open { tab.visit("/") }
  if text is some(saved) { store_shelf_text(tab, saved) }
  if arrival != :already_open {
    tab.visit(if arrival == :by_link { link_to(Choice.quick.design()) } else { "/" })
  }

  wait(100ms)
  expect errors(tab) == if is_readable { [] } else { ["Your kept designs couldn't be read."] }
  if arrival != :by_link { expect shelf_text(tab) == text }
}

test "one's own design outlasts a look at an example and a reload" {
  tab = open_paused()
  tab.type("Interval", "9000")
  load_example(tab, "Puzzle: the pinched bend")
  tab.reload()
  load_example(tab, "Your design 1")
  expect figures(tab) == ["0.52 m", "34.5 s", "400"]
}

// The designs here differ only in their interval. With so few, steps often come back to the same
// one.
table Choice | interval: Int {
  quick      | 9000
  usual      | 10_000
  slow       | 12_000
}

fn Choice.design(self) -> Design { Design { ..Example.everyday.design(), interval: @interval } }

type Step = choose(Choice) | follow_link(Choice) | undo | redo | reload

data ModelTab { shown: Int, link: Int? = none, past: List<Int> = [], future: List<Int> = [] }

fn opened(saved: Int?, link: Int?) -> ModelTab {
  own = saved else 10_000
  shown = link else own
  ModelTab { shown, link, past: if shown == own { [] } else { [own] } }
}

// Returns whether the step changed the design, which saves it.
fn ModelTab.take_step(edit self, step: Step, saved: Int?) -> Bool {
  match step {
    :follow_link(choice) => {
      self = opened(saved, choice.interval)
      return false
    }
    :reload => {
      self = opened(saved, @link)
      return false
    }
    :choose(choice) => {
      if choice.interval == @shown { return false }
      @past.push(@shown)
      @future.clear()
      @shown = choice.interval
    }
    :undo => {
      earlier = @past.pop() else return false
      @future.push(@shown)
      @shown = earlier
    }
    :redo => {
      later = @future.pop() else return false
      @past.push(@shown)
      @shown = later
    }
  }

  @link = none
  true
}

// Each step says whether it's taken in the second tab.
fn compare_with_model(steps: [(Bool, Step)]) {
  tabs = [open_blank_tab(), open_blank_tab()]
  var saved: Int? = none, models = [opened(none, none), opened(none, none)]
  for tab in tabs {
    tab.set_frame_rate(1)
    tab.visit("/")
  }

  for (is_second, step) in steps {
    index = if is_second { 1 } else { 0 }
    tab = tabs[index]
    match step {
      :choose(choice) => tab.type("Interval", "{choice.interval}")
      :follow_link(choice) => tab.visit(link_to(choice.design()))
      :undo => tab.press("ctrl+z")
      :redo => tab.press("ctrl+shift+z")
      :reload => tab.reload()
    }

    wait(100ms)
    if models[index].take_step(step, saved) and saved != models[index].shown {
      saved = models[index].shown
      models[1 - index] = opened(saved, none)
    }

    expect saved_design(tab).map(design => Int(design.interval)) == saved
    for i, model in models {
      expect tabs[i].value("Interval") == "{model.shown}"
      expect tabs[i].is_disabled("Undo") == model.past.is_empty()
      expect tabs[i].is_disabled("Redo") == model.future.is_empty()
    }
  }
}

// A page takes about a second to load, so this takes a few long walks in place of many short ones.
test "two tabs that edit, undo, reload and follow links agree with a plain model" {
  set_time_limit(2m)
  var rng = random.new(each(0..3))
  compare_with_model(List.filled_by(20, _ => {
    choice = Choice.all[rng.below(3)]
    step: Step = match rng.below(10) {
      0 => :follow_link(choice)
      1 => :reload
      2..=4 => :undo
      5..=6 => :redo
      else => :choose(choice)
    }

    (rng.below(4) == 0, step)
  }))
}

test "a tab that shows a link follows another tab's save, and doesn't go back to the link" {
  set_time_limit(2m)
  compare_with_model([
    (false, :follow_link(:quick)),
    (true, :follow_link(:quick)),
    (false, :undo),
    (true, :reload),
    (false, :redo),
    (true, :undo),
  ])
}

type Replacement = example | changed_link | redone_link | earlier_design

test "whatever replaces one's own design, it can be brought back once Undo has forgotten it" {
  set_time_limit(2m)
  (first, second) = (open_paused(), open_paused())
  var made = List<Text>()
  for i, replacement in Replacement.all {
    made.push("{20_000 + 1000 * i}")
    first.type("Interval", made[i])
    wait(100ms)
    match replacement {
      :example => load_example(second, "Rush hour")
      :changed_link => {
        second.visit(link_to(Choice.quick.design()))
        second.type("Door movement", "2000")
      }
      :redone_link => {
        second.visit(link_to(Choice.slow.design()))
        second.press("ctrl+z")
        second.press("ctrl+shift+z")
      }
      :earlier_design => load_example(second, "Your design 1")
    }

    wait(100ms)
    expect first.value("Interval") != made[i] and first.is_disabled("Undo")
  }

  second.close()
  first.reload()
  first.click("Pause")
  for i, interval in made {
    load_example(first, "Your design {i + 1}")
    expect first.value("Interval") == interval
  }
}

// The page wrote this before its rail could be chosen. It's Step-free, with an interval of 20 s.
const earlier_design = `{"track":{"cable":4000,"points":[{"place":7000,"speed":200},{"place":13000,"speed":200},{"place":16000,"speed":450},{"place":28000,"speed":450},{"place":31000,"speed":200},{"place":37000,"speed":200}]},"doors":{"open_at":7800,"close_at":35400,"travel":4000},"platform":{"start":7000,"end":37000},"layout":{"radius":3500,"model":"large"},"interval":20000,"clearance":500,"boarding_needed":80000}`

test "an earlier page's saved design, kept design and link open on 44 m, as they were" {
  source = each(Source.all)
  tab = open_from(source, earlier_design)
  if source == :kept {
    expect kept_summaries(tab) == ["44 m, 6 points, 15 seats, one every 20.0 s"]
  }

  expect figures(tab) == ["1.30 m", "89.1 s", "225"] and errors(tab) == []
  expect tab.value("Cabin") == "large"
  expect tab.texts(css(".journey td")).chunks(4).map(row => row[2]).last() == "44.0 m"
}

test "a link is refused if its rail is too long, or too short for its points" {
  text = json.encode(Example.everyday.design()).replace("31000", "30000")
  (rail, is_refused) = each(("81000", true), ("30000", true), ("80000", false))
  tab = open_paused(link_to_text(text.replace("44000", rail)))
  expect errors(tab)
    == if is_refused {
      ["That link's design couldn't be read, so this is your own."]
    } else {
      []
    }
}
