import ./monitoring { Monitoring, Time }
import ./samples { hour, minute, noise, nonstop, office_hours, polled, second, timer }

fn likely_periods(times: [Time], monitoring: Monitoring, tick: Int) -> List<F64> {
  record = Record { times: polled(times, tick), monitoring, resolution: max(tick, second), tick }
  likely_beats(record).map(beat => beat.period)
}

test "the gap is a timer's period, and not a multiple, even if it pauses among other dropouts" {
  (period, tick) = (each(20, 37, 97) * minute, each(1, minute, 5 * minute))
  expiries = timer(each(nonstop(9), office_hours(9)), period)
  periods = likely_periods(expiries + noise(nonstop(9), each(0, 60), 1), nonstop(9), tick)
  expect periods.any(found => found.is_near(F64(period), 0.01 * F64(period)))
}

test "other dropouts don't bend a gap of whole ticks" {
  times = timer(nonstop(5), 45 * minute) + noise(nonstop(5), 100, each(0..5))
  expect likely_periods(times, nonstop(5), 5 * minute).has(F64(45 * minute))
}

test "the lag between two branches with the same timer isn't its period" {
  (expiries, lag) = (timer(nonstop(5), 2 * hour), each(7, 31, 40) * minute)
  times = expiries + expiries.map(time => time + lag)
  expect likely_periods(times, nonstop(6), 1) == [F64(2 * hour)]
}

expect likely_periods([], nonstop(1), 1) == []
expect likely_periods([hour], nonstop(1), 1) == []

test "the median gap is a guess at the period, unless it's much shorter than the steady one" {
  record = Record { times: timer(nonstop(1), hour), monitoring: nonstop(1), resolution: second }
  steady = Beat { anchor: 0.0, period: F64(80 * minute), columns: 8 }
  expect median_beat(record, steady) == Beat { anchor: 0.0, period: F64(hour), columns: 6 }
  expect median_beat(record, Beat { ..steady, period: F64(81 * minute) }) is none
}

expect likely_steps([0, 3, 6, 12, 15, 17]) == [1, 3, 2, 6]
expect likely_steps([]) == [1]
