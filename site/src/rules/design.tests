import ./examples { Example }
import ./models { Body }

test "the doors and the platform keep their ends in order" {
  var design = Example.everyday.design()
  design.set_place(:doors_open, 40_000)
  design.set_place(:platform_end, 0)
  expect design.place_of(:doors_open) == 28_500 and design.place_of(:platform_end) == 15_000
  design.set_place(:doors_close, 99_000)
  design.set_place(:platform_start, -5)
  expect design.place_of(:doors_close) == 44_000 and design.place_of(:platform_start) == 0
}

test "either end sets the speed of the cable, and neither can be moved" {
  var design = Example.everyday.design()
  design.set_speed(:cable_out, 0)
  design.set_place(:cable_in, 3000)
  expect design.speed_of(:cable_in) == 2000 and design.place_of(:cable_in) == 0
}

test "a point can't be stopped, and one that's gone is ignored" {
  var design = Example.everyday.design()
  design.set_speed(:point(2), 900)
  expect design == Example.everyday.design() and design.place_of(:point(2)) is none
  design.set_speed(:point(1), 0)
  expect design.speed_of(:point(1)) == 100
}

test "a design reads back from JSON, unless its points have been put out of order" {
  design = each(Example.all).design()
  expect json.try_decode<Design>(json.encode(design)) == design
  tampered = json.encode(Example.everyday.design()).replace("12000", "33000")
  expect json.try_decode<Design>(tampered) is none
}

test "a level stretch has a handle, which moves both of its points" {
  var design = Example.everyday.design()
  expect design.track_handles() == [:cable_in, :point(0), :level(0), :point(1), :cable_out]
  design.set_speed(:level(0), 300)
  expect design.speed_of(:point(0)) == 300 and design.speed_of(:point(1)) == 300
  design.set_speed(:point(1), 310)
  expect design.track_handles() == [:cable_in, :point(0), :point(1), :cable_out]
}

test "a link with any one character damaged is refused, or holds a design that keeps its rules" {
  sample = json.encode(Example.step_free.design())
  var accepted = 0
  for at in 0..sample.size {
    for damage in ["", "0", "9", "99", "-", ".", "e", ",", "]", "\""] {
      text = concat([sample.bytes[..at], damage, sample.bytes[at + 1..]]).utf8_lossy()
      design = json.try_decode<Design>(text) else continue
      accepted += 1
      expect Track(design.track.cable, design.track.points, length: design.track.length)
        == design.track
      expect design.track.points.all(point => point.speed >= 100)
      expect design.doors.open_at < design.doors.close_at <= design.track.length
      expect design.platform.start < design.platform.end <= design.track.length
    }
  }

  expect accepted > 0
}

test "the doors and the platform stop at the end of any rail" {
  var design = Example.everyday.design()
  design.track = Track(5000, [], length: 80_000)
  for handle in [Handle.doors_close, Handle.platform_end] { design.set_place(handle, 99_000) }
  expect design.doors.close_at == 80_000 and design.platform.end == 80_000
  expect design.place_of(:cable_out) == 80_000
}

test "a design isn't read if its rail breaks a limit, or something is off the rail" {
  usual = json.encode(Example.everyday.design())
  (from, to, is_read) = each(
    ("44000", "80000", true),
    ("44000", "81000", false),
    ("44000", "44500", false),
    ("44000", "33000", true),
    ("44000", "32000", false),
    ("44000", "30000", false),
    ("29000", "44000", true),
    ("29000", "44001", false),
    ("31000", "44000", true),
    ("31000", "44001", false),
  )
  expect (json.try_decode<Design>(usual.replace(from, to)) is not none) == is_read
}

test "the rail stops at whichever handle is nearest an end" {
  (handle, place, shortest) = each<(Handle, Int, Int)>(
    (:point(0), 4500, 36_000),
    (:point(0), 4499, 37_000),
    (:point(1), 43_500, 44_000),
    (:doors_open, 4000, 36_000),
    (:doors_close, 40_001, 37_000),
    (:platform_start, 0, 44_000),
    (:platform_end, 37_000, 30_000),
  )
  var design = Example.everyday.design()
  design.set_place(handle, place)
  shortened = design.with_rail(30_000)
  expect shortened.track.length == shortest
  expect shortened.place_of(handle) == place - (44_000 - shortest) / 2
  expect shortened.with_rail(80_000).with_rail(44_000) == design
}

test "one's own cabin reads back from JSON, unless it breaks a limit" {
  var design = Example.everyday.design()
  design.layout.model = :own(Body { seats: 22, length: 2050, width: 2150, doorway: 1850 })
  text = json.encode(design)
  expect json.try_decode<Design>(text) == design
  (from, to) = each(
    (":22,", ":1,"),
    (":22,", ":36,"),
    ("2050", "2040"),
    ("2050", "4010"),
    ("2050", "2055"),
    ("2150", "1190"),
    ("2150", "3510"),
    ("1850", "590"),
    ("1850", "1860"),
  )
  expect json.try_decode<Design>(text.replace(from, to)) is none
}

test "a design's lateness is read just if it's from 0.0 to 10.0 s, in tenths" {
  text = json.encode(Design { ..Example.everyday.design(), interval: 60_000, late_by: 1200 })
  (late_by, is_read) =
    each((0, true), (10_000, true), (10_100, false), (10_001, false), (-100, false), (50, false))
  found = json.try_decode<Design>(text.replace(":1200,", ":{late_by},"))
  expect found.map(design => Int(design.late_by)) == if is_read { some(late_by) } else { none }
}
