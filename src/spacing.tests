import random
import ./monitoring { Monitoring, Time }
import ./samples { day, hour, minute, monitored, noise, nonstop, office_hours, second, timer }

const period = 97 * minute

// Starts from a beat of `guess` ms that passes through the first of the expiries.
fn spacing_from(
  guess: F64,
  expiries: [Time],
  others: [Time],
  monitoring: Monitoring,
  burst: Int = 2 * minute,
) -> F64 {
  record = Record { times: (expiries + others).sorted(), monitoring, resolution: second }
  anchor = F64(expiries[0])
  columns = (guess / F64(minute)).to_int() else panic("the guess is finite")
  rough = record.polish(Beat { anchor, period: guess, columns })
  true_spacing(record, rough, restarts.account_from_gaps(record), burst, 0).period
}

fn is_about(found: F64, expected: Int) -> Bool { (found - F64(expected)).abs() < F64(second) }

test "any multiple or fraction leads back to the true spacing" {
  monitoring = each(nonstop(12), office_hours(30))
  expiries = timer(monitoring, period, 10 * second)
  others = noise(monitoring, each(0, 200), 1)
  guess = F64(period) * F64(each(1, 2, 3, 7)) / F64(each(1, 2, 5, 11))
  expect is_about(spacing_from(guess, expiries, others, monitoring), period)
}

test "a timer that often causes no dropout keeps its spacing" (seed: u8) {
  monitoring = nonstop(10)
  var rng = random.new(seed)
  expiries = rng.sample(timer(monitoring, period, 10 * second), 30).sorted()
  expect is_about(spacing_from(F64(period), expiries, [], monitoring), period)
}

test "a chance dropout halfway between two repeats doesn't halve the spacing" {
  expiries = timer(nonstop(2), period)
  found = spacing_from(F64(period / 2), expiries, [expiries[4] + period / 2], nonstop(2))
  expect is_about(found, period)
}

test "two branches with the same timer don't shorten it, unless they alternate evenly" {
  expiries = timer(nonstop(5), period)
  (lag, expected) = each((period / 5, period), (period / 3, period), (period / 2, period / 2))
  others: List<Time> = expiries[1..].map(time => time - lag)
  expect is_about(spacing_from(F64(period), expiries, others, nonstop(5)), expected)
}

test "short runs on lines that lie side by side aren't taken for a timer that pauses" {
  expiries =
    List<Time>.filled_by(60, turn => turn * period + [2, 0, 4, 1, 3][turn / 12] * period / 16)
  found = spacing_from(F64(period / 16), expiries, [], monitored([(0, 60 * period)]))
  expect is_about(found, period)
}

test "turns that were never monitored aren't supposed to have repeats" {
  expiries = List<Time>.filled_by(10, d => d * day + 10 * hour)
  expect is_about(spacing_from(F64(12 * hour), expiries, [], office_hours(10)), day)
}

test "a 49.7-day timer is settled in seconds, even if no dropouts count as one" {
  monitoring = monitored(List.filled_by(1095, d => (d * day, (d + 1) * day - 10 * minute)))
  wrap = 4_294_967 * second
  expiries = timer(monitoring, wrap)
  others = noise(monitoring, 200, 1)
  expect is_about(spacing_from(F64(wrap), expiries, others, monitoring, burst: 0), wrap)
}

test "a few dropouts are settled in seconds, however long and exact their timer is" {
  spacing = each(minute, hour, day, 30 * day, 3650 * day)
  monitoring = monitored([(0, 200 * spacing)])
  (guess, burst) = (F64(each(1, 2, 61) * spacing), each(0, second, minute / 2))
  found = spacing_from(guess, timer(monitoring, spacing), [], monitoring, burst)
  expect is_about(found, spacing)
}

expect longest_step([-3, 9, 15, 33]) == 6
expect longest_step([4]) == 0
