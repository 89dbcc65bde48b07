import random
import ./samples { monitored }

test "a burst lasts until there's a gap of monitored quiet" {
  monitoring = monitored([(0, 100), (500, 600)])
  expect burst_starts([19, 1, 10, 10, 29, 98, 300, 502, 550], monitoring, 10) == [1, 29, 98, 550]
}

test "unrounding fills the step around each time" {
  var rng = random.new(1)
  moved = unround(List<Time>.filled(200, 50), monitored([(0, 100)]), 4, edit rng)
  expect Set.of(moved) == Set<Time>.of([48, 49, 50, 51])
}

test "a shuffle is sorted, and favors no span" {
  var rng = random.new(1)
  times = scatter(4000, monitored([(0, 99), (5000, 5299)]), 0, 1, edit rng)
  expect times.is_sorted()
  expect 900 < times.count(time => time < 100) < 1100
}

test "a shuffle has as many bursts as it has times, even with no room to spare" (seed: u8) {
  var rng = random.new(seed)
  monitoring = monitored([(0, 49), (500, 540)])
  times = scatter(each(0, 1, 5, 10), monitoring, 10, 1, edit rng)
  expect burst_starts(times, monitoring, 10) == times
}

test "a shuffle on ticks keeps its bursts whole ticks apart" (seed: u8) {
  var rng = random.new(seed)
  monitoring = monitored([(0, 49), (500, 539)])
  ticks: List<Time> = scatter(each(1, 3, 5), monitoring, 20, 10, edit rng).map(t => t / 10 * 10)
  expect burst_starts(ticks, monitoring, 20) == ticks
}
