// What a saved design, a kept design and a link hold, and which of their texts the page reads.
import json
import test_tabs { css, open_tab, wait }
import ./helpers {
  Source, copy_link, errors, figures, kept_summaries, lateness_shown, load_example, notices,
  open_from, open_paused, open_with_cabin, own_figures, text_of, unreadable_design, unreadable_link,
  verdict,
}
import ./rules/design { Design }
import ./rules/examples { Example }
import ./rules/models { Body }

with test_tabs

test "the rail, the cabin and the lateness are in a reload, another tab, a link and the kept designs" {
  set_time_limit(2m)
  (late_by, lateness, gap, most_cabins, sentence) = each(
    ("0", "0.0 s", "1.05 m", "251", "That's one every 14.3 s, or 8,785 seats."),
    ("1200", "1.2 s", "0.68 m", "232", "That's one every 15.5 s, or 8,120 seats."),
  )
  other = open_paused()
  tab = open_with_cabin(["35", "3.8", "3.3", "1.4"])
  tab.type("Rail length", "70000")
  tab.type("Bend radius", "5500")
  tab.type("Interval", "16000")
  tab.type("Late by", late_by)
  expect figures(tab) == [gap, "34.5 s", most_cabins] and verdict(tab) == "Every check passes"
  expect text_of(tab, "#capacity p").starts_with(sentence)
  shown = text_of(tab, ".results, .settings")
  friend = open_tab(copy_link(tab), browser: "friend")
  tab.reload()
  wait(100ms)
  for each_tab in [tab, other, friend] {
    expect text_of(each_tab, ".results, .settings") == shown
    expect own_figures(each_tab) == ["35", "3.80", "3.30", "1.40"]
    expect lateness_shown(each_tab) == lateness
  }

  load_example(tab, "Rush hour")
  expect tab.value("Rail length") == "44000" and tab.value("Cabin") == "medium"
  expect lateness_shown(tab) == "0.0 s"
  expect kept_summaries(tab) == ["70 m, 2 points, 35 seats, one every 16.0 s"]
  load_example(tab, "Your design 1")
  expect text_of(tab, ".results, .settings") == shown and lateness_shown(tab) == lateness
}

// The page once wrote designs in these two formats, and people may still have them.

// This gives neither a rail nor a lateness. It's Step-free, with an interval of 20 s.
const without_a_rail = `{"track":{"cable":4000,"points":[{"place":7000,"speed":200},{"place":13000,"speed":200},{"place":16000,"speed":450},{"place":28000,"speed":450},{"place":31000,"speed":200},{"place":37000,"speed":200}]},"doors":{"open_at":7800,"close_at":35400,"travel":4000},"platform":{"start":7000,"end":37000},"layout":{"radius":3500,"model":"large"},"interval":20000,"clearance":500,"boarding_needed":80000}`

// This gives no lateness. It's Everyday, with 12 seats and an interval of 9 s.
const without_lateness = `{"track":{"length":44000,"cable":5000,"points":[{"place":12000,"speed":400},{"place":32000,"speed":400}]},"doors":{"open_at":14000,"close_at":29000,"travel":3000},"platform":{"start":13000,"end":31000},"layout":{"radius":3000,"model":{"own":{"seats":12,"length":2100,"width":2000,"doorway":1000}}},"interval":9000,"clearance":500,"boarding_needed":25000}`

test "a design in an earlier format opens on 44 m and on time, whether saved, kept or in a link" {
  (text, cabin, results, summary) = each<(Str, Str, List<Text>, Text)>(
    (
      without_a_rail,
      "large",
      ["1.30 m", "89.1 s", "225"],
      "44 m, 6 points, 15 seats, one every 20.0 s",
    ),
    (
      without_lateness,
      "own",
      ["0.52 m", "34.5 s", "400"],
      "44 m, 2 points, 12 seats, one every 9.0 s",
    ),
  )
  source = each(Source.all)
  tab = open_from(source, text)
  expect figures(tab) == results and errors(tab) == []
  expect tab.texts(css(".journey td")).chunks(4).map(row => row[2]).last() == "44.0 m"
  expect lateness_shown(tab) == "0.0 s" and tab.value("Cabin") == cabin
  if cabin == "own" { expect tab.value("Seats") == "12" }
  if source == :kept { expect kept_summaries(tab) == [summary] }
}

// The platform ends at 30 m, so only Point 2, at 32 m, needs more than the shortest rail.
fn text_with_rail(length: Int) -> Text {
  json.encode(Example.everyday.design()).replace("31000", "30000").replace("44000", "{length}")
}

// The cabin is 2 m long.
fn text_with_doorway(width: Int) -> Text {
  var design = Example.everyday.design()
  design.layout.model = :own(Body { seats: 10, length: 2000, width: 2000, doorway: 1800 })
  json.encode(design).replace("1800", "{width}")
}

fn text_with_lateness(late_by: Int) -> Text {
  design = Design { ..Example.everyday.design(), interval: 60_000, late_by: 1200 }
  json.encode(design).replace(":1200,", ":{late_by},")
}

test "a link or a saved design is refused if its rail, its doorway or its lateness breaks a limit" {
  text = each(
    text_with_rail(81_000),
    text_with_rail(30_000),
    text_with_doorway(1900),
    text_with_lateness(10_100),
    text_with_lateness(-100),
  )
  (source, error) = each((Source.link, unreadable_link), (Source.saved, unreadable_design))
  tab = open_from(source, text)
  expect notices(tab) == [error] and errors(tab) == [error]
  expect tab.value("Cabin") == "medium" and tab.value("Interval") == "10000"
  expect lateness_shown(tab) == "0.0 s"
}

test "a link with the longest rail is read" {
  tab = open_from(:link, text_with_rail(80_000))
  expect errors(tab) == [] and tab.value("Rail length") == "80000"
}
