import test_tabs { css }
import ./helpers {
  cabin_fields, enter, figures, notices, open_paused, open_with_cabin, own_figures, problems,
  text_of, type_figure, verdict,
}

with test_tabs

test "one's own cabin starts from the current one, and changes no result" {
  (model, amounts) = each<(Str, List<Text>)>(
    ("medium", ["10", "2.10", "2.00", "1.00"]),
    ("large", ["15", "2.70", "2.30", "1.40"]),
  )
  tab = open_paused()
  tab.type("Cabin", model)
  before = text_of(tab, ".results")
  expect tab.count(css(".own-cabin")) == 0
  tab.type("Cabin", "own")
  expect own_figures(tab) == amounts and text_of(tab, ".results") == before
  expect text_of(tab, "#model option:last-child") == "My own"
}

test "the gap and the most cabins go by one's own body and seats" {
  tab = open_with_cabin(["20", "3", "2.4", "1.4"])
  expect figures(tab) == ["Crash", "34.5 s", "297"] and notices(tab) == []
  expect text_of(tab, "#gap p").starts_with("A cabin and the next overlap by 0.11 m in the bend")
  expect text_of(tab, "#capacity p").starts_with("That's one every 12.1 s, or 5,940 seats.")
  tab.click("Send one every 12.1\u{a0}s")
  expect figures(tab)[0] == "0.52 m" and verdict(tab) == "Every check passes"
}

test "boarding goes by one's own doorway, which may be longer than the platform" {
  tab = open_with_cabin(["20", "3", "2.4", "2.4"])
  tab.type("Interval", "12100")
  expect figures(tab)[1] == "34.5 s"
  expect problems(tab) == ["The doors open too early, and shut too late."]
  enter(tab, "Platform start", "Place", "15")
  enter(tab, "Platform end", "Place", "29")
  expect figures(tab)[1] == "29.0 s"
  enter(tab, "Platform start", "Place", "20")
  enter(tab, "Platform end", "Place", "22")
  expect figures(tab)[1] == "0.0 s" and text_of(tab, "#check-pace") == "Nobody boards."
  expect tab.count(css(".boarding-bar, .cabin.boarding, .rider")) == 0
}

const why = " The doorway must be at least 0.20 m less than the length."

test "a figure that isn't allowed stops at the nearest that is, and changes no other" {
  (index, typed, shown, notice) = each<(Int, Str, Str, Text)>(
    (0, "40", "35", "The nearest that it can have is 35 seats."),
    (0, "-3", "2", "The nearest that it can have is 2 seats."),
    (0, "12.6", "13", "The nearest that it can have is 13 seats."),
    (1, "2", "2.60", "The nearest length that it can have is 2.60 m.{why}"),
    (1, "99999999999999999999", "4.00", "The nearest length that it can have is 4.00 m."),
    (2, "3.51", "3.50", "The nearest width that it can have is 3.50 m."),
    (2, "0", "1.20", "The nearest width that it can have is 1.20 m."),
    (3, "3", "2.50", "The nearest doorway that it can have is 2.50 m."),
    (3, "0.5", "0.60", "The nearest doorway that it can have is 0.60 m."),
  )
  var expected: List<Text> = ["20", "3.00", "2.40", "2.40"]
  tab = open_with_cabin(["20", "3", "2.4", "2.4"])
  type_figure(tab, cabin_fields[index], typed)
  expected[index] = shown
  expect own_figures(tab) == expected and notices(tab) == [notice]
}

test "a doorway stops short of the cabin's length, even if it's there already" {
  tab = open_with_cabin([])
  for _ in 0..2 { type_figure(tab, "Doorway", "2.2") }
  expect own_figures(tab) == ["10", "2.10", "2.00", "1.90"]
  expect notices(tab).last() == "The nearest doorway that it can have is 1.90 m.{why}"
}

test "sizes go to the nearest centimeter, without a notice" {
  tab = open_with_cabin(["10", "2.3449", "1.255", " 0,8 "])
  expect own_figures(tab) == ["10", "2.34", "1.26", "0.80"] and notices(tab) == []
}

test "a field that's left blank or holds nonsense changes nothing" {
  tab = open_with_cabin([])
  field = each("Seats", "Width")
  tab.type(field, each("", "wide", "NaN"))
  tab.focus("Doors open")
  expect own_figures(tab) == ["10", "2.10", "2.00", "1.00"]
  expect notices(tab) == ["{field} must be a number."]
}

test "a stock cabin replaces one's own, and Undo brings it back, a figure at a time" {
  tab = open_with_cabin(["20", "3"])
  tab.type("Cabin", "small")
  expect tab.count(css(".own-cabin")) == 0 and figures(tab)[0] == "1.32 m"
  tab.click("Undo")
  expect tab.value("Cabin") == "own" and own_figures(tab) == ["20", "3.00", "2.00", "1.00"]
  tab.click("Undo")
  expect own_figures(tab) == ["20", "2.10", "2.00", "1.00"]
}

test "no cabins can be sent if those that pass are too close" {
  tab = open_with_cabin(["10", "2.1", "3.4"])
  tab.type("Bend radius", "2000")
  tab.type("Interval", "30000")
  tab.type("Gap needed", "700")
  expect figures(tab) == ["0.60 m", "34.5 s", "0"] and verdict(tab) == "1 problem to mend"
  expect problems(tab) == ["Tightest gap", "Most cabins an hour"]
  expect text_of(tab, "#gap p").starts_with("It's between cabins that pass")
  no_interval =
    "Cabins that pass are too close at any interval. Widen the bend. You're sending 120."
  expect text_of(tab, "#capacity p") == no_interval

  // A journey takes 58.9 s, so cabin 10 is about to come in when cabin 8 has just left.
  expect tab.texts(css(".cabin.too-close text")) == []
  tab.type("Moment within the interval", "29440")
  expect tab.texts(css(".cabin.too-close text")) == ["8", "10"]

  // Another problem adds nothing to the text.
  tab.type("Boarding needed", "40000")
  expect text_of(tab, "#capacity p") == no_interval
  tab.click("Undo")
  tab.type("Gap needed", "500")
  expect figures(tab)[2] == "222" and verdict(tab) == "Every check passes" and problems(tab) == []
}

test "no cabins can be sent if the longest interval doesn't keep the gap" {
  tab = open_with_cabin(["10", "4", "3"])
  enter(tab, "Points 1 and 2", "Speed", "0.1")
  tab.type("Bend radius", "2500")
  tab.type("Interval", "60000")
  expect figures(tab)[0] == "0.36 m" and figures(tab)[2] == "0"
  expect text_of(tab, "#capacity.bad p")
    == "No interval up to 60.0 s keeps the gap. You're sending 60."
  tab.type("Gap needed", "350")
  expect figures(tab)[2] == "60" and verdict(tab) == "Every check passes"
}

test "the fields have room for their figures, on a phone too" {
  set_time_limit(2m)
  tab = open_with_cabin(["35", "3.88", "3.33", "2.44"])
  tab.resize(each(320, 360, 1000), 740)
  expect not tab.overflows_horizontally(css("html"))
  expect cabin_fields.all(field => not tab.overflows_horizontally(field))
}
