// When each cabin lets go of the cable. Cabin 1 is due at time 0, and each of the others is due one
// interval after the one before it. Every fifth cabin is late.
import ./stream { Interval, longest_interval }

pub const most_lateness = 10_000
pub const lateness_step = 100
const late_every = 5

pub type Lateness = Int where 0 <= it <= most_lateness and it % lateness_step == 0

// The time from one cabin's letting go to the next one's.
pub type Lead = Int where 0 <= it <= longest_interval + most_lateness

pub data Schedule { interval: Interval, late_by: Lateness }

// When a cabin lets go: as it's due, or else with the latest fifth cabin, if that's later.
pub spec fn Schedule.time_of(self, number: Int) -> Int {
  due = (number - 1) * @interval
  if number < 5 { return due }
  max(due, (number - number % 5 - 1) * @interval + @late_by)
}

// Every fifth cabin is just that late. Any other is on time, unless it would pass the one ahead.
pub proof fn only_fifth_cabins_are_late(schedule: Schedule, number: Int) {
  require number >= 1

  spec due = (number - 1) * schedule.interval
  spec time = schedule.time_of(number)
  claim if number % 5 == 0 { time == due + schedule.late_by }
  claim if number % 5 != 0 { time == max(due, schedule.time_of(number - 1)) }
  claim if number % 5 != 0 and not schedule.holds_cabins() { time == due }
  claim schedule.is_late(number) == (number % 5 == 0 and time > due)

  // With no lateness, every cabin is on time. With any, no cabin is early, later than was asked
  // for, or ahead of one with a lower number.
  claim if schedule.late_by == 0 { time == due }
  claim due <= time <= due + schedule.late_by and schedule.time_of(number - 1) <= time
}

pub fn Schedule.is_late(self, number: Int) -> Bool {
  @late_by > 0 and number >= late_every and number % late_every == 0
}

// No cabin can pass a late one. So any that's due before that has let go is held, and goes with it.
pub fn Schedule.holds_cabins(self) -> Bool { @late_by > @interval }

// How long after it's due a cabin lets go.
fn Schedule.delay(self, number: Int) -> Int {
  if number < late_every { return 0 }
  max(@late_by - number % late_every * @interval, 0)
}

pub fn Schedule.lets_go(self, number: Int) -> Int {
  claim result == @time_of(number)

  (number - 1) * @interval + @delay(number)
}

// How many cabins have let go by this time. They're the ones with the lowest numbers.
pub fn Schedule.count_by(self, time: Int) -> Int {
  claim result >= 0
  claim every number: Int {
    if number >= 1 { (number <= result) == (@time_of(number) <= time) }
  }

  due = max(time.floor_div(@interval) + 1, 0)
  last_late = due - due % late_every
  if last_late > 0 and @lets_go(last_late) > time { last_late - 1 } else { due }
}

// How long a cabin lets go after the one ahead of it.
pub fn Schedule.lead_of(self, number: Int) -> Lead {
  require number >= 2

  claim result == @time_of(number) - @time_of(number - 1)

  @interval + @delay(number) - @delay(number - 1)
}

// No cabin follows the one ahead of it sooner than the one behind a late cabin does.
pub fn Schedule.shortest_lead(self) -> Lead { @lead_of(late_every + 1) }

// Each lead that any pair has, once. They repeat from the first late cabin on.
pub fn Schedule.leads(self) -> List<Lead> {
  claim result.size >= 1 and result[0] == @shortest_lead()
  claim every number: Int {
    if number >= 2 { result.has(@lead_of(number)) }
  }

  claim every lead in result { @has_lead(lead) }

  var leads: List<Lead> = [@shortest_lead()]
  for number in 2..=2 * late_every {
    if not leads.has(@lead_of(number)) { leads.push(@lead_of(number)) }
  }

  leads
}

pub spec fn Schedule.has_lead(self, lead: Int) -> Bool {
  any number in 2..=10 { @lead_of(number) == lead }
}

// The next cabin with this lead, from `first` on. Where three or more are held at once, the pairs
// before the first late cabin have leads that no later pair has, so then it's one of those.
pub fn Schedule.cabin_with(self, lead: Lead, first: Int) -> Int {
  require first >= 2 and @leads().has(lead)

  claim result >= 2 and @lead_of(result) == lead

  for number in first..first + late_every {
    if @lead_of(number) == lead { return number }
  }

  for number in 2..=2 * late_every {
    if @lead_of(number) == lead { return number }
  }

  panic("some pair has this lead")
}
