// The stream of cabins. Cabin 1 lets go of the cable at time 0, and each of the others lets go one
// interval after the one before it. All of them follow the same motion.
//
// A cabin is never stored, but is worked out from the clock. So there's no list for an edit or a
// skipped frame to drop one from, or add one to twice.
import ./motion { Age, Motion, never_rolls_back }

pub const shortest_interval = 2000
pub const longest_interval = 60_000

pub type Interval = Int where shortest_interval <= it <= longest_interval

pub data Stream { interval: Interval, now: Size }
pub data Cabin { key number: Int, age: Age, place: Int }
pub data Tally { arrived: Int, inside: Int, left: Int }

spec fn Stream.age_of(self, number: Int) -> Int { @now - (number - 1) * @interval }

// How many cabins are at least this old. They're the ones with the lowest numbers.
fn Stream.count_aged(self, age: Age) -> Int {
  claim result >= 0
  claim every number: Int {
    if number >= 1 { (number <= result) == (@age_of(number) >= age) }
  }

  max((@now - age).floor_div(@interval) + 1, 0)
}

// The cabins from the age `youngest` until just before `too_old`, with the first to arrive first.
pub fn Stream.cabins(self, motion: Motion, youngest: Age, too_old: Age) -> List<Cabin> {
  // None is lost, and none is made up.
  claim every number: Int {
    if number >= 1 and youngest <= @age_of(number) < too_old {
      any cabin in result { cabin.number == number }
    }
  }

  claim every cabin in result {
    cabin.number >= 1
      and youngest <= cabin.age < too_old
      and cabin.age == @age_of(cabin.number)
      and cabin.place == motion.place_at(cabin.age)
  }

  // None is doubled, and none has passed one that arrived before it.
  claim every i in 1..result.size { result[i].number == result[i - 1].number + 1 }
  claim every i in 1..result.size { result[i].place <= result[i - 1].place }

  first = @count_aged(too_old) + 1
  last = @count_aged(youngest)
  var cabins = List<Cabin>()
  for number in first..=last {
    invariant cabins.size == number - first
    invariant every i, cabin in cabins { cabin.number == first + i }

    age = @now - (number - 1) * @interval
    if cabins.last() is some(ahead) {
      proof never_rolls_back(motion, age, ahead.age)
    }

    cabins.push(Cabin { number, age, place: motion.place_at(age) })
  }

  cabins
}

pub fn Stream.tally(self, motion: Motion) -> Tally {
  claim result.arrived == result.inside + result.left and result.inside >= 0

  // The cabins that have left are always the first ones that arrived.
  claim every number: Int {
    if number >= 1 {
      (number <= result.arrived) == (@age_of(number) >= 0)
        and (number <= result.left) == (@age_of(number) >= motion.duration)
    }
  }

  arrived = @count_aged(0)
  left = @count_aged(motion.duration)
  Tally { arrived, inside: arrived - left, left }
}

// The first time from now at which a cabin is just this old, and has another ahead of it.
pub fn Stream.next_time_at(self, age: Age) -> Size {
  claim result >= @now and (result - age) % @interval == 0 and result - age >= @interval

  age + max((@now - age).ceil_div(@interval), 1) * @interval
}
