// When each cabin lets go of the cable. Cabin 1 is due at time 0, and each of the others is due one
// interval after the one before it. Every fifth cabin is late.
import ./stream { Interval }

pub const most_lateness = 10_000
pub const lateness_step = 100
const late_every = 5

pub type Lateness = Int where 0 <= it <= most_lateness and it % lateness_step == 0

pub data Schedule { interval: Interval, late_by: Lateness }

pub fn Schedule.is_late(self, number: Int) -> Bool {
  @late_by > 0 and number >= late_every and number % late_every == 0
}

// No cabin can pass a late one. So any that's due before that has let go is held, and goes with it.
pub fn Schedule.holds_cabins(self) -> Bool { @late_by > @interval }

// How long after it's due a cabin lets go.
fn Schedule.delay(self, number: Int) -> Int {
  if number < late_every { return 0 }
  max(@late_by - number % late_every * @interval, 0)
}

pub fn Schedule.lets_go(self, number: Int) -> Int { (number - 1) * @interval + @delay(number) }

// How many cabins have let go by this time. They're the ones with the lowest numbers.
pub fn Schedule.count_by(self, time: Int) -> Int {
  due = max(time.floor_div(@interval) + 1, 0)
  last_late = due - due % late_every
  if last_late > 0 and @lets_go(last_late) > time { last_late - 1 } else { due }
}
