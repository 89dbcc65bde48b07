import random
import ./polling
import ./samples {
  day, flapping, hour, minute, monitored, noise, nonstop, office_hours, polled, quick_settings,
  second, timer,
}
import ./trials { expect_few_alarms }

test "a timer is found among three times as many other dropouts" {
  monitoring = office_hours(12)
  expiries = timer(monitoring, 197 * minute, minute)
  dropouts = expiries + noise(monitoring, 3 * expiries.size, 1)
  rhythm =
    analyze(dropouts, monitoring, quick_settings(2 * hour, 2 * day)).rhythm() else panic("missed")
  expect (rhythm.beat.period - F64(197 * minute)).abs() < F64(second)
}

test "the true spacing is found, whether it's inside the range, below it or above it" {
  monitoring = nonstop(6)
  period = each(41, 197, 611) * minute
  dropouts = timer(monitoring, period, 20 * second) + noise(monitoring, 5, 1)
  rhythm =
    analyze(dropouts, monitoring, quick_settings(3 * hour, 6 * hour)).rhythm() else panic("missed")
  expect (rhythm.beat.period - F64(period)).abs() < F64(2 * second)
}

test "the true spacing is found from any multiple, however coarse the ticks, down to two" {
  set_time_limit(120s)
  tick = each(second, 20 * second, minute, 5 * minute, hour)
  var rng = random.new(tick + each(0..12))
  monitoring = monitored([(0, 1500 * tick)])

  // Half of the timers take a whole number of ticks.
  period = rng.between(2, 6) * tick + rng.below(2) * rng.below(tick)
  dropouts = polled(timer(monitoring, period), tick)
  tried = period * rng.between(2, 4)
  chosen = Settings { ..quick_settings(tried, tried, tick), burst: rng.below(period) }
  rhythm = analyze(dropouts, monitoring, chosen).rhythm() else panic("missed")
  expect rhythm.beat.period.is_near(F64(period), 0.001 * F64(period))
}

test "late stamps, misses and other dropouts don't bend a timer of whole ticks" {
  set_time_limit(120s)
  (tick, seed) = (5 * minute, each(0..10))
  (period, monitoring) = (each(2, 3, 7) * tick, each(nonstop(3), office_hours(9)))
  var rng = random.new(seed)
  expiries = timer(monitoring, period).filter(_ => rng.below(10) < 7)
  dropouts = polled(expiries + noise(monitoring, expiries.size / 3, seed), tick, 5 * second)
  chosen = quick_settings(2 * period, 2 * period, tick)
  rhythm = analyze(dropouts, monitoring, chosen).rhythm() else panic("missed")
  expect rhythm.beat.period.is_near(F64(period), 1.0)
}

test "too few dropouts have no rhythm" {
  dropouts = timer(nonstop(1), 5 * hour).first_items(each(0..3))
  expect analyze(dropouts, nonstop(1), quick_settings(4 * hour, 12 * hour)).fit is none
}

// A weak timer of 20m 27s. It was announced as 27m 59s, which scores 1.58 to the shuffles' 14.01.
test "a fit that wanders from the winning peak isn't announced" {
  set_time_limit(120s)
  ticks = [
    108, 120, 124, 144, 145, 148, 149, 197, 198, 422, 423, 443, 463, 464, 471, 472, 484, 488, 492,
    688, 692, 693, 696, 697, 713, 725, 741, 745, 749, 750,
  ]

  dropouts: List<Time> = ticks.map(tick => tick * 5 * minute)
  found = analyze(dropouts, office_hours(3), quick_settings(10 * minute, 28 * hour, 5 * minute))
  expect found.best_score() > found.score_to_beat()
  expect found.rhythm() is none
}

type Decoy = plain | flapping | bad_days | whole_minutes

fn decoy(kind: Decoy, monitoring: Monitoring, seed: Int) -> List<Time> {
  match kind {
    :plain => noise(monitoring, 40, seed)
    :flapping => flapping(noise(monitoring, 12, seed), 30, 900)
    :bad_days => noise(monitoring, 3, seed).flat_map(t => noise(monitored([(t, t + hour)]), 20, t))
    :whole_minutes => noise(monitoring, 150, seed).map(t => t / minute * minute)
  }
}

// With 19 shuffles, one record in 20 should pass by luck. More than 4 in 20 has a chance of 0.3%.
test "records with no rhythm seldom pass for having one" {
  set_time_limit(120s)
  kind = each(Decoy.all)
  monitoring = if kind == :whole_minutes { monitored([(0, 8 * hour)]) } else { office_hours(4) }
  shortest = if kind == :whole_minutes { 4 * minute } else { 6 * hour }
  var alarms = 0
  for seed in 100..120 {
    dropouts = decoy(kind, monitoring, seed)
    chosen =
      quick_settings(shortest, 6 * shortest, polling.apparent_resolution(dropouts, monitoring))
    if analyze(dropouts, monitoring, Settings { ..chosen, seed: -seed }).fit is not none {
      alarms += 1
    }
  }

  expect alarms <= 4
}

// Random dropouts, as a monitor that checks every `tick` would log them.
fn polled_noise(
  monitoring: Monitoring,
  tick: Int,
  late: Int,
  percent: Int,
  seed: Int,
) -> List<Time> {
  var rng = random.new(seed)
  ticks = List<Time>.filled_by(monitoring.extent().last / tick + 1, number => number * tick)
  polled(ticks.filter(_ => rng.below(100) < percent), tick, late)
}

test "polling passes for a rhythm no more often than luck allows, however late the stamps" {
  set_time_limit(120s)
  (tick, late) = (each(minute, 5 * minute), each(0, second, 5 * second))
  monitoring = monitored([(0, 1000 * tick)])
  expect_few_alarms(each(4, 10) * tick, monitoring, seed => {
    dropouts = polled_noise(monitoring, tick, late, 18, seed)
    (dropouts, polling.apparent_resolution(dropouts, monitoring))
  })
}

test "polling seldom passes for a rhythm if the spans only have a few ticks each" {
  set_time_limit(120s)
  (tick, late) = (each(minute, 5 * minute), each(0, second))
  half_ticks = each(3, 4, 5)
  spans = List.filled_by(600, i => (10 * i * tick, 10 * i * tick + half_ticks * tick / 2))
  expect_few_alarms(10 * tick, monitored(spans), seed => {
    (polled_noise(monitored(spans), tick, late, 20, seed), tick)
  })
}

test "polling seldom passes for a rhythm if the ticks on the spans' edges often go unrecorded" {
  set_time_limit(120s)
  monitoring = monitored(List.filled_by(600, i => (10 * i * minute, (10 * i + 2) * minute)))
  (edge, lost_tenths) = (each(0, 2 * minute), each(5, 10))
  expect_few_alarms(10 * minute, monitoring, seed => {
    var rng = random.new(seed * 7)
    dropouts = polled_noise(monitoring, minute, 0, 20, seed)
    (dropouts.filter(t => t % (10 * minute) != edge or rng.below(10) >= lost_tenths), minute)
  })
}

test "polling seldom passes for a rhythm if nearly every tick has a dropout, given the resolution" {
  set_time_limit(120s)
  monitoring = nonstop(5)
  expect_few_alarms(each(25, 45) * minute, monitoring, seed => {
    (polled_noise(monitoring, 5 * minute, 0, 90, seed), 5 * minute)
  })
}
