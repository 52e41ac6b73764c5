pub fn on_time(interval: Interval) -> Schedule { Schedule { interval, late_by: 0 } }

fn first_times(schedule: Schedule, count: Int) -> List<Int> {
  List.filled_by(count, i => schedule.lets_go(i + 1))
}

test "every fifth cabin is late, and the next is on time" {
  schedule = Schedule { interval: 10_000, late_by: 1500 }
  expect first_times(schedule, 11)
    == [0, 10_000, 20_000, 30_000, 41_500, 50_000, 60_000, 70_000, 80_000, 91_500, 100_000]
  expect [1, 4, 5, 6, 10, 15].filter(number => schedule.is_late(number)) == [5, 10, 15]
  expect not on_time(10_000).is_late(5)
}

test "cabins that are due before a late one has let go are held, and go with it" {
  schedule = Schedule { interval: 3000, late_by: 7000 }
  expect first_times(schedule, 10)
    == [0, 3000, 6000, 9000, 19_000, 19_000, 19_000, 21_000, 24_000, 34_000]
}

// Sends the cabins one by one. Each goes when it's ready, but never before the one ahead of it.
fn times_by_hand(schedule: Schedule, count: Int) -> List<Int> {
  var times: List<Int> = [0]
  for number in 2..=count {
    due = (number - 1) * schedule.interval
    ready = if number % 5 == 0 { due + schedule.late_by } else { due }
    times.push(max(ready, times[number - 2]))
  }

  times
}

test "the times and the counts agree with sending the cabins one by one" {
  interval = each(2000, 2001, 2500, 3333, 9900, 10_000, 10_100, 60_000)
  for late_by in 0..=10_000 by 100 {
    schedule = Schedule { interval, late_by }
    times = times_by_hand(schedule, 25)
    expect first_times(schedule, 25) == times
    for time in times[..16].flat_map(time => [time - 1, time]) {
      expect schedule.count_by(time) == times.count(other => other <= time)
    }
  }
}

test "the leads are those of every pair, with the shortest first" {
  expect on_time(10_000).leads() == [10_000]
  expect Schedule { interval: 10_000, late_by: 1500 }.leads() == [8500, 10_000, 11_500]
  expect Schedule { interval: 3000, late_by: 7000 }.leads() == [0, 3000, 10_000, 2000]
}

test "the cabin with a lead is the next that has it, or else one from before any was held" {
  schedule = Schedule { interval: 10_000, late_by: 1500 }
  expect [2, 6, 7, 11, 12].map(first => schedule.cabin_with(8500, first)) == [6, 6, 11, 11, 16]
  expect Schedule { interval: 2000, late_by: 9000 }.cabin_with(2000, 20) == 2
}
