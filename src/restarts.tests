import random { Rng }
import ./monitoring { Monitoring, Time }
import ./samples {
  day, hour, minute, monitored, noise, nonstop, office_hours, polled, quick_settings, second, timer,
}
import ./trials { Logger, Loss, a_fifth, expect_few_alarms, rhythm_around }

// How a timer restarts. If it jumps by a whole number of parts of a turn, that fraction of the
// period passes through all its runs.
type Restarts = by_parts(Int) | by_thirds | at_random | nightly | each_morning

// The expiries of a timer, in `count` runs of 20 turns or more.
fn restarting_timer(kind: Restarts, period: Int, count: Int, edit rng: Rng) -> List<List<Time>> {
  var runs = List<List<Time>>()
  var start = if kind is :by_parts(_) { rng.below(period) } else { period }
  for _ in 0..count {
    turns = match kind {
      :by_parts(_) => max(20, rng.between(10, 40))
      :by_thirds | :at_random => rng.between(20, 30)
      :nightly => (day - 1) / period
      :each_morning => 14 * hour / period
    }

    runs.push(List<Time>.filled_by(turns, turn => start + turn * period))
    due = start + turns * period
    start = match kind {
      :by_parts(parts) =>
        due + rng.between(-1, 2) * period + rng.between(1, parts - 1) * period / parts
      :by_thirds => due + rng.between(1, 2) * period / 3
      :at_random => due + rng.below(period)
      :nightly | :each_morning => runs.size * day + period
    }
  }

  runs
}

// Expects the timer's period to within a part in 2,000.
fn expect_period(period: Int, dropouts: [Time], monitoring: Monitoring) {
  rhythm = rhythm_around(period, dropouts, monitoring)
  expect rhythm.beat.period.is_near(F64(period), 0.0005 * F64(period))
}

const loggers = [
  Logger { jitter: 0 },
  Logger {},
  Logger { jitter: 0, tick: minute, late: 2 * second },
  Logger { loss: Loss { per_miss: 4, per_other: 3 } },
]

test "a timer that restarts between long runs keeps its spacing, however it jumps" {
  set_time_limit(120s)
  (count, parts, logger) = (each(2, 3, 8), each(2, 3, 4, 7, 1000), each(0..loggers.size))
  seed = 10_000 * count + 10 * parts + logger
  var rng = random.new(seed), logging = random.new(seed)
  period = rng.between(40 * minute, 4 * hour)
  expiries = restarting_timer(:by_parts(parts), period, count, edit rng).flat_map(run => run)
  monitoring = monitored([(0, expiries[expiries.size - 1] + minute)])
  trial = loggers[logger].log(expiries, monitoring, edit logging)
  expect_period(period, trial.dropouts, monitoring)
}

const schedules: List<Restarts> = [:at_random, :by_thirds, :nightly, :each_morning]

test "a timer with runs of 20 turns gets its spacing, however often or evenly it restarts" {
  set_time_limit(120s)
  schedule = each(0..schedules.size)
  (tick, is_lossy) = (each(1, minute, 5 * minute), each(false, true))
  logger = Logger { tick, loss: if is_lossy { a_fifth } else { none } }
  var rng = random.new(tick + 100 * schedule + 10 * Int(is_lossy) + each(0..3))
  kind = schedules[schedule]
  period = match kind {
    :nightly => rng.between(31, 68) * minute
    :each_morning => rng.between(31 * minute, 40 * minute)
    else => rng.between(40 * minute, 3 * hour)
  }

  count = rng.between(6, 16)
  runs = restarting_timer(kind, period, count, edit rng)
  expiries = runs.flat_map(run => run)
  monitoring = monitored([(0, expiries[expiries.size - 1] + period)])
  trial = logger.log(expiries, monitoring, edit rng)
  rhythm = rhythm_around(period, trial.dropouts, monitoring)
  expect rhythm.beat.period.is_near(F64(period), 0.01 * F64(period))

  // One run is red.
  overlooked = trial.overlooked(rhythm)
  expect runs.any(run => not overlooked.any(time => run[0] <= time < run[run.size - 1] + period))
}

test "a timer that never restarts keeps its spacing, however often it misses" {
  set_time_limit(120s)
  (tenths, seed) = (each(2, 3, 5), each(0..12))
  var rng = random.new(100 * tenths + seed)
  period = rng.between(40 * minute, 4 * hour)
  monitoring = monitored([(0, 150 * period)])
  expiries = timer(monitoring, period, 20 * second).filter(_ => rng.below(10) < tenths)
  expect_period(period, expiries, monitoring)
}

test "turns that weren't monitored don't make a restart" {
  set_time_limit(120s)
  (period, step, run) = (97 * minute, each(2, 3), each(20, 35))

  // One turn in every `step` is watched, and which one it is changes after each run.
  turns = List.filled_by(3 * run, at => at * step + at / run)
  monitoring = monitored(turns.map(turn => (turn * period, turn * period + period * 2 / 3)))
  expect_period(period, timer(monitoring, period, 20 * second), monitoring)
}

// Runs would have to score well over 10.00 to beat the shuffles of a full search.
test "random dropouts that are busier by day seldom pass for a rhythm, or for a timer's runs" {
  set_time_limit(120s)
  (monitoring, tick, count) = (nonstop(7), each(1, 5 * minute), each(40, 300))
  expect_few_alarms(97 * minute, monitoring, seed => {
    dropouts = polled(noise(office_hours(7), count, seed) + noise(monitoring, 10, -seed), tick)
    bursts = quick_settings(10 * minute, day, tick).bursts(dropouts, monitoring)
    expect best_score(bursts.record()) < 1000
    (dropouts, tick)
  })
}
