import test_tabs { BrowserTab, css, open_tab, wait }
import ./helpers {
  enter, everyday_figures, figures, lateness_shown, load_example, open_paused, problems, text_of,
  verdict,
}
import ./rules/examples { Example }

with test_tabs

fn open_late_by(milliseconds: Int) -> BrowserTab {
  tab = open_paused()
  tab.type("Late by", "{milliseconds}")
  tab
}

test "the examples are on time, and the results say nothing of a late cabin" {
  tab = open_paused()
  expect lateness_shown(tab) == "0.0 s" and figures(tab) == everyday_figures
  expect not text_of(tab, ".results").contains(" late")
  expect ["min", "max", "step"].map(name => tab.attribute("Late by", name) else "")
    == ["0", "10000", "100"]
  expect Example.all.all(example => example.design().late_by == 0)
}

test "the everyday design can take a cabin that's 1.0 s late, but not 1.1 s" {
  tab = open_late_by(1000)
  expect figures(tab) == ["0.52 m", "34.5 s", "360"] and verdict(tab) == "Every check passes"
  expect text_of(tab, "#capacity p")
    == "That's one every 10.0 s, or 3,600 seats. That allows for a cabin that's 1.0 s late. You're sending 360."
  expect tab.count(css("#capacity button")) == 0
  tab.type("Late by", "1100")
  expect figures(tab) == ["0.49 m", "34.5 s", "356"]
  expect problems(tab) == ["Tightest gap"] and verdict(tab) == "1 problem to mend"
}

test "Show me pauses on a late cabin and the one behind it, and a longer interval mends the gap" {
  tab = open_tab("/")
  tab.type("Late by", "1500")
  expect figures(tab) == ["0.37 m", "34.5 s", "342"]
  expect text_of(tab, "#gap p").starts_with("It's in the bend")
  tab.click("Show me")
  wait(3s)
  expect tab.is_visible("Play") and text_of(tab, ".ruler.too-close") == "0.37 m"
  expect tab.texts(css(".cabin.too-close text")) == ["10", "11"]
  tab.click("Send one every 10.5\u{a0}s")
  expect figures(tab)[0] == "0.52 m" and verdict(tab) == "Every check passes"
  expect lateness_shown(tab) == "1.5 s"
}

// The preview plays at 2×, and the slider then gives the moment within that interval.
fn pause_at(tab: BrowserTab, milliseconds: Int) {
  tab.set_frame_rate(5)
  tab.click("Restart from empty")
  wait(Duration.from_ms((milliseconds / 10_000 * 10_000 + 5000) / 2))
  tab.type("Moment within the interval", "{milliseconds % 10_000}")
}

test "the count, the chart and the trails have a late cabin once it has let go" {
  set_time_limit(2m)
  tab = open_late_by(1500)
  pause_at(tab, 41_000)
  expect text_of(tab, ".tally") == "4 arrived = 4 inside + 0 left"
  expect tab.count(css(".bead")) == 4 and tab.count(css(".trail")) == 4

  // It's 0.5 s from the entrance, which is 2.5 m of cable.
  expect tab.attribute(css(".cabin", text: "5"), "transform") == "translate(-1978.8 300)"
  tab.type("Moment within the interval", "2000")
  expect text_of(tab, ".tally") == "5 arrived = 5 inside + 0 left" and tab.count(css(".bead")) == 5
  pause_at(tab, 99_500)
  expect text_of(tab, ".tally") == "10 arrived = 6 inside + 4 left"

  // Cabins 4, 5 and 6 let go at 30.0 s, 41.5 s and 50.0 s.
  expect [4, 5, 6].map(n => tab.attribute(css(".trail:nth-child({n})"), "transform") else "")
    == ["translate(0 69.5)", "translate(0 58)", "translate(0 49.5)"]
  tab.type("Late by", "0")
  expect text_of(tab, ".tally") == "10 arrived = 5 inside + 5 left"
}

test "the plan tags each late cabin, on the rail or the cable, and none that's on time" {
  tab = open_paused()
  expect tab.count(css(".late-tag")) == 0
  tab.type("Late by", "100")
  tags = [1, 2].map(n => tab.attribute(css(".late-tag:nth-child({n} of .late-tag)"), "transform"))
  expect tab.texts(css(".late-tag")) == ["Late", "Late"]

  // Cabin 5 is at 26.182 m, near the bend's end. Cabin 10 has 10.1 s of cable to go.
  expect tags == [some("translate(52.8 -335.3) scale(1)"), some("translate(-6778.8 260) scale(1)")]
}

test "the chart's gap line is that of the tightest pair" {
  (late, closer) = (open_late_by(1500), open_tab("/", browser: "other"))
  closer.type("Interval", "8500")
  for (part, name) in [(".gap-line", "d"), (".shortfall", "d"), (".pinch.harsh", "style")] {
    expect late.attribute(css(part), name) == closer.attribute(css(part), name)
  }
}

test "a cabin that's 3.0 s late is run into, which changes no other result, and can be undone" {
  tab = open_paused()
  others = text_of(tab, "#boarding, .results li, .journey td")
  tab.type("Late by", "3000")
  expect figures(tab) == ["Crash", "34.5 s", "300"]
  expect text_of(tab, "#gap p").starts_with("A cabin and the next overlap by 0.07 m in the bend")
  expect text_of(tab, "#boarding, .results li, .journey td") == others
  expect text_of(tab, "#capacity p").contains("You're sending 360.")
  tab.click("Undo")
  expect lateness_shown(tab) == "0.0 s" and figures(tab)[0] == "0.82 m"
}

test "rush hour can take a cabin that's 0.2 s late" {
  tab = open_paused()
  load_example(tab, "Rush hour")
  tab.type("Late by", "200")
  expect (figures(tab)[0], figures(tab)[2]) == ("0.50 m", "480")
  expect verdict(tab) == "Every check passes"
  tab.type("Late by", "500")
  expect (figures(tab)[0], figures(tab)[2]) == ("0.39 m", "461")
}

test "a moment of the journey is shown as a late cabin has it" {
  tab = open_late_by(1500)

  // Cabin 9 lets go at 80 s, and cabin 10 at 91.5 s.
  tab.type("Moment within the interval", "10")
  tab.click("Lets go of the cable")
  expect tab.attribute(css(".cabin", text: "10"), "transform") == "translate(-1728.8 300)"
  expect tab.value("Moment within the interval") == "1500"
}

test "cabins that are due before a late one are held behind it, and the page says so" {
  tab = open_paused()
  for _ in 0..2 { tab.press_in("Point 1", "delete") }
  tab.type("Interval", "4000")
  tab.type("Late by", "6000")

  // If cabin 6 could pass cabin 5, they'd be 10 m apart. It takes 0.8 s to keep the gap at 5 m/s.
  expect figures(tab)[0] == "Crash" and figures(tab)[2] == "529"
  expect text_of(tab, "#gap p")
    == "Cabins are held behind a late one. A cabin and the next overlap by 2.00 m. You need 0.50 m. Show me"
  tab.click("Show me")
  expect text_of(tab, ".ruler.too-close") == "Crash"
  expect tab.texts(css(".cabin.too-close text")) == ["10", "11"]

  // Both let go at 42 s. Cabin 9 did at 32 s, and a journey takes 8.8 s.
  expect text_of(tab, ".tally") == "11 arrived = 2 inside + 9 left"
}

test "on the everyday track too, a held cabin's overlap is given as that with the next" {
  tab = open_paused()
  tab.type("Interval", "4000")
  tab.type("Late by", "6000")
  expect figures(tab)[0] == "Crash"
  expect text_of(tab, "#gap p")
    == "Cabins are held behind a late one. A cabin and the next overlap by 2.00 m. You need 0.50 m. Show me"
}

test "the allowance follows the first sentence, whatever else is said of the most cabins" {
  tab = open_late_by(1500)
  allowance = "That allows for a cabin that's 1.5 s late."
  tab.type("Boarding needed", "40000")
  expect text_of(tab, "#capacity p").contains("3,420 seats. {allowance} This only counts the gap.")
  tab.type("Cabin", "own")
  for (field, amount) in [("Length", "4"), ("Width", "3.4")] { tab.type(field, amount) }
  enter(tab, "Points 1 and 2", "Speed", "0.1")
  tab.type("Bend radius", "2500")
  expect text_of(tab, "#capacity p")
    == "No interval up to 60.0 s keeps the gap. {allowance} You're sending 360."
  tab.type("Bend radius", "2000")
  tab.type("Gap needed", "700")
  expect text_of(tab, "#capacity p")
    == "Cabins that pass are too close at any interval. {allowance} Widen the bend. You're sending 360."
}
