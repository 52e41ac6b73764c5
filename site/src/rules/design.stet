// Everything that a planner chooses, and the handles by which they move it along the rail.
import json { Json }
import ./boarding { Doors, Platform, door_spacing, shortest_platform }
import ./geometry { Layout, Station }
import ./schedule { Lateness, Schedule }
import ./stream { Interval }
import ./track { Point, RailLength, Track, fastest, rail_step, slowest, slowest_cable }

pub const least_clearance = 100
pub const most_clearance = 1000
pub const least_boarding = 5000
pub const most_boarding = 90_000

pub type Clearance = Int where least_clearance <= it <= most_clearance
pub type BoardingTime = Int where least_boarding <= it <= most_boarding

pub data Design {
  track: Track,
  doors: Doors,
  platform: Platform,
  layout: Layout,
  interval: Interval,
  late_by: Lateness = 0,
  clearance: Clearance,
  boarding_needed: BoardingTime,
} where doors.close_at <= track.length and platform.end <= track.length

pub Design is Json

pub fn Design.station(self) -> Station { @layout.on_rail(@track.length) }
pub fn Design.schedule(self) -> Schedule { Schedule { interval: @interval, late_by: @late_by } }

// A `level` is the stretch from a point to the next, where the two have the same speed.
pub type Handle =
  | cable_in
  | point(Size)
  | level(Size)
  | cable_out
  | doors_open
  | doors_close
  | platform_start
  | platform_end

// The ends and the levels only move up and down.
pub fn Handle.can_slide(self) -> Bool { self is not (:cable_in | :level(_) | :cable_out) }

// A level that's shorter than this has no room for a handle between its points.
const shortest_level = 2500

fn Design.level(self, index: Size) -> (Point, Point)? {
  (from, to) = (try @track.points.get(index), try @track.points.get(index + 1))
  if from.speed != to.speed or to.place - from.place < shortest_level { return none }
  (from, to)
}

// The handles on the speed track, from its start to its end.
pub fn Design.track_handles(self) -> List<Handle> {
  var handles: List<Handle> = [:cable_in]
  for index in 0..@track.points.size {
    handles.push(:point(index))
    if @level(index) is not none { handles.push(:level(index)) }
  }

  handles + [:cable_out]
}

pub fn Design.handles(self) -> List<Handle> {
  @track_handles() + [:doors_open, :doors_close, :platform_start, :platform_end]
}

// This is none for a handle that the design doesn't have.
pub fn Design.place_of(self, handle: Handle) -> Int? {
  match handle {
    :cable_in => 0
    :point(index) => (try @track.points.get(index)).place
    :level(index) => @level(index).map(((from, to)) => (from.place + to.place) / 2)
    :cable_out => @track.length
    :doors_open => @doors.open_at
    :doors_close => @doors.close_at
    :platform_start => @platform.start
    :platform_end => @platform.end
  }
}

// This is none for a handle that isn't on the speed track.
pub fn Design.speed_of(self, handle: Handle) -> Int? {
  match handle {
    :cable_in | :cable_out => @track.cable
    :point(index) => (try @track.points.get(index)).speed
    :level(index) => (try @level(index)).0.speed
    else => none
  }
}

// These are the parts of a design that have no handle, apart from the rail's length.
spec fn has_same_settings(a: Design, b: Design) -> Bool {
  a.doors.travel == b.doors.travel
    and a == Design { ..b, track: a.track, doors: a.doors, platform: a.platform }
}

// Takes a handle as near to a place as it can go.
pub fn Design.set_place(edit self, handle: Handle, place: Int) {
  claim never panics

  // Nothing else moves, and no speed changes. A level is left out, since it follows its points.
  claim has_same_settings(self, old self) and @track.length == old @track.length
  claim every other: Handle {
    if other is not :level(_) {
      @speed_of(other) == (old self).speed_of(other)
        and (other == handle or @place_of(other) == (old self).place_of(other))
    }
  }

  match handle {
    :cable_in | :level(_) | :cable_out => {}
    :point(index) => if @track.points.get(index) is some(point) {
      @track.move(index, place, point.speed)
    }
    :doors_open => @doors.open_at = place.clamp(0, @doors.close_at - door_spacing)
    :doors_close => @doors.close_at = place.clamp(@doors.open_at + door_spacing, @track.length)
    :platform_start => @platform.start = place.clamp(0, @platform.end - shortest_platform)
    :platform_end => @platform.end = place.clamp(@platform.start + shortest_platform, @track.length)
  }
}

// Takes a handle as near to a speed as it can go. Both ends have the speed of the one cable.
pub fn Design.set_speed(edit self, handle: Handle, speed: Int) {
  claim never panics

  // Nothing moves along the rail, and only that handle's points change their speed.
  claim has_same_settings(self, old self) and @track.length == old @track.length
  claim every other: Handle {
    if other is not :level(_) { @place_of(other) == (old self).place_of(other) }
  }

  claim handle is (:cable_in | :cable_out) or @track.cable == old @track.cable
  claim every i, point in @track.points {
    handle == :point(i)
      or handle == :level(i)
      or (i > 0 and handle == :level(i - 1))
      or point == (old @track.points)[i]
  }

  match handle {
    :cable_in | :cable_out => @track.cable = speed.clamp(slowest_cable, fastest)
    :point(index) => if @track.points.get(index) is some(point) {
      @track.move(index, point.place, speed.clamp(slowest, fastest))
    }
    :level(index) => if @level(index) is some((from, to)) {
      @track.move(index, from.place, speed.clamp(slowest, fastest))
      @track.move(index + 1, to.place, speed.clamp(slowest, fastest))
    }
    else => {}
  }
}

// Whether everything would be on a rail of that length, as far from its middle as it is now, with
// no point less than 0.5 m from an end.
spec fn Design.fits(self, length: Int) -> Bool {
  (every point in @track.points { (2 * point.place - @track.length).abs() <= length - 1000 })
    and every place in [@doors.open_at, @doors.close_at, @platform.start, @platform.end] {
      (2 * place - @track.length).abs() <= length
    }
}

// The same design on the rail that's wanted, or on the shortest that fits if that one doesn't.
pub fn Design.with_rail(self, wanted: RailLength) -> Design {
  spec length = result.track.length
  claim never panics
  claim length >= wanted and @fits(length)
  claim length == wanted or not @fits(length - 1000)

  // Nothing is dropped or squeezed: each handle keeps its speed, and its distance from the middle.
  claim result.track.points.size == @track.points.size
  claim every handle: Handle {
    result.speed_of(handle) == @speed_of(handle)
      and (result.place_of(handle) is none) == (@place_of(handle) is none)
  }

  claim every handle: Handle {
    if handle is not (:cable_in | :cable_out)
        and @place_of(handle) is some(was)
        and result.place_of(handle) is some(place) {
      2 * place - length == 2 * was - @track.length
    }
  }

  claim has_same_settings(result, self)

  before = min(@doors.open_at, @platform.start)
  after = @track.length - max(@doors.close_at, @platform.end)
  spare = min(@track.spare_rail(), min(before, after))
  track = @track.with_length(max(wanted, @track.length - 2 * spare / rail_step * rail_step))
  shift = (track.length - @track.length) / 2
  Design {
    ..self,
    track,
    doors: Doors { ..@doors, open_at: @doors.open_at + shift, close_at: @doors.close_at + shift },
    platform: Platform { start: @platform.start + shift, end: @platform.end + shift },
  }
}

// Whatever length is tried, going back gives exactly the design that there was.
pub proof fn the_rail_changes_back(design: Design, tried: RailLength) {
  claim design.with_rail(tried).with_rail(design.track.length) == design
}
