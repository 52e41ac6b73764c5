// The stream of cabins. Each lets go of the cable when the schedule says, and all of them then
// follow the same motion.
//
// A cabin is never stored, but is worked out from the clock. So there's no list for an edit or a
// skipped frame to drop one from, or add one to twice.
import ./motion { Age, Motion, never_rolls_back, on_the_rail_for_its_duration }
import ./schedule { Lead, Schedule }

// The limits on the intervals that can be run, whatever the design.
pub const shortest_interval = 2000
pub const longest_interval = 60_000

pub type Interval = Int where shortest_interval <= it <= longest_interval

pub data Stream { schedule: Schedule, now: Size }
pub data Cabin { key number: Int, age: Age, place: Int }
pub data Tally { arrived: Int, inside: Int, left: Int }

spec fn Stream.age_of(self, number: Int) -> Int { @now - @schedule.time_of(number) }

// How many cabins are at least this old. They're the ones with the lowest numbers.
fn Stream.count_aged(self, age: Age) -> Int {
  claim result >= 0
  claim every number: Int {
    if number >= 1 { (number <= result) == (@age_of(number) >= age) }
  }

  @schedule.count_by(@now - age)
}

// The cabins from the age `youngest` until just before `too_old`, with the first to arrive first.
pub fn Stream.cabins(self, motion: Motion, youngest: Age, too_old: Age) -> List<Cabin> {
  // None is lost, and none is made up.
  claim every number: Int {
    if number >= 1 and youngest <= @age_of(number) < too_old {
      any cabin in result { cabin.number == number }
    }
  }

  claim every cabin in result {
    cabin.number >= 1
      and youngest <= cabin.age < too_old
      and cabin.age == @age_of(cabin.number)
      and cabin.place == motion.place_at(cabin.age)
  }

  // None is doubled, and none has passed one that arrived before it.
  claim every i in 1..result.size { result[i].number == result[i - 1].number + 1 }
  claim every i in 1..result.size { result[i].place <= result[i - 1].place }

  first = @count_aged(too_old) + 1
  last = @count_aged(youngest)
  var cabins = List<Cabin>()
  for number in first..=last {
    invariant cabins.size == number - first

    age = @now - @schedule.lets_go(number)
    if cabins.last() is some(ahead) {
      proof never_rolls_back(motion, age, ahead.age)
    }

    cabins.push(Cabin { number, age, place: motion.place_at(age) })
  }

  cabins
}

// The cabins that are on the rail, with the first to arrive first.
pub fn Stream.inside(self, motion: Motion) -> List<Cabin> {
  claim every cabin in result { 0 <= cabin.place < motion.track.length }
  claim every cabin in result {
    cabin.age == @age_of(cabin.number) and cabin.place == motion.place_at(cabin.age)
  }

  // They're just the ones that the tally counts, each of them once.
  claim result.size == @tally(motion).inside
  claim every i, cabin in result { cabin.number == @tally(motion).left + 1 + i }

  cabins = @cabins(motion, 0, motion.duration)
  prove every cabin in cabins { 0 <= cabin.place < motion.track.length } by {
    on_the_rail_for_its_duration(motion, cabin.age)
  }

  cabins
}

pub fn Stream.tally(self, motion: Motion) -> Tally {
  claim never panics
  claim result.arrived == result.inside + result.left and result.inside >= 0

  // The cabins that have left are always the first ones that arrived.
  claim every number: Int {
    if number >= 1 {
      (number <= result.arrived) == (@age_of(number) >= 0)
        and (number <= result.left) == (@age_of(number) >= motion.duration)
    }
  }

  // A cabin is counted by where it is: as inside just while it's on the rail, and then as left.
  claim every number: Int {
    every age: Age {
      if number >= 1 and age == @age_of(number) {
        (result.left < number <= result.arrived)
            == (0 <= motion.place_at(age) < motion.track.length)
          and (number <= result.left) == (motion.place_at(age) >= motion.track.length)
      }
    }
  }

  prove every age: Age {
    (motion.place_at(age) >= 0) == (age >= 0)
      and (motion.place_at(age) >= motion.track.length) == (age >= motion.duration)
  } by {
    on_the_rail_for_its_duration(motion, age)
  }

  arrived = @count_aged(0)
  left = @count_aged(motion.duration)
  Tally { arrived, inside: arrived - left, left }
}

// As the clock runs on, no cabin that has left comes back, and none stays beyond its journey's
// time.
pub proof fn every_cabin_leaves_for_good(motion: Motion, earlier: Stream, later: Stream) {
  require earlier.schedule == later.schedule and earlier.now <= later.now

  claim later.tally(motion).left >= earlier.tally(motion).left
  claim later.tally(motion).arrived >= earlier.tally(motion).arrived
  claim if later.now >= earlier.now + motion.duration {
    later.tally(motion).left >= earlier.tally(motion).arrived
  }
}

// How many whole intervals it takes for a cabin to have left, and so for the station to be full.
pub fn intervals_to_fill(motion: Motion, interval: Interval) -> Int {
  claim every stream: Stream {
    if stream.schedule.interval == interval {
      (stream.now < result * interval or stream.tally(motion).left >= 1)
        and (stream.now > (result - 1) * interval or stream.tally(motion).left == 0)
    }
  }

  motion.duration.ceil_div(interval)
}

// The first cabin that isn't yet older than this, and has another ahead of it.
fn Stream.next_to_be(self, age: Age) -> Int { max(@schedule.count_by(@now - age - 1) + 1, 2) }

// The first time from now at which a cabin is just this old, and has another ahead of it.
pub fn Stream.next_time_at(self, age: Age) -> Size {
  claim result >= @now
  claim any number: Int { number >= 2 and result == @schedule.time_of(number) + age }
  claim every number: Int {
    if number >= 2 { not (@now <= @schedule.time_of(number) + age < result) }
  }

  next = @next_to_be(age)
  @schedule.lets_go(next) + age
}

// A time at which a cabin is just this old, and the one ahead of it is `lead` older. It's the next
// such time, if there is one.
pub fn Stream.time_of_pair(self, age: Age, lead: Lead) -> Size {
  claim any number: Int {
    number >= 2
      and result - @schedule.time_of(number) == age
      and result - @schedule.time_of(number - 1) == age + lead
  }

  @schedule.lets_go(@schedule.cabin_with(lead, @next_to_be(age))) + age
}
