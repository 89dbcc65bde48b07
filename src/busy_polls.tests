import ./samples { hour, minute, monitored, nonstop, polled, quick_settings, second, timer }

// Logs a timer by checks every five minutes, and searches at the resolution that's detected.
fn rhythm_of_busy(expiries: [Time], monitoring: Monitoring) -> Rhythm {
  dropouts = polled(expiries, 5 * minute, 2 * second)
  resolution = polling.apparent_resolution(dropouts, monitoring)
  expect resolution == minute
  analyze(dropouts, monitoring, quick_settings(10 * minute, 30 * minute, resolution)).rhythm()
    else panic("missed")
}

test "a timer keeps its spacing, even if it fills too many ticks for polling to be detected" {
  set_time_limit(120s)
  period = 10 * minute + each(0..10) * 57 * second
  rhythm = rhythm_of_busy(timer(nonstop(1), period), nonstop(1))
  expect rhythm.beat.period.is_near(F64(period), 0.001 * F64(period))
}

test "a busy timer isn't given a multiple, even if its record is too short for it to stand out" {
  set_time_limit(120s)
  (period, monitoring) = (each(700, 750, 800, 850, 950) * second, monitored([(0, 8 * hour)]))
  dropouts = polled(timer(monitoring, period), 5 * minute, 2 * second)
  resolution = polling.apparent_resolution(dropouts, monitoring)
  expect resolution == minute
  rhythm = analyze(dropouts, monitoring, quick_settings(10 * minute, 2 * hour, resolution)).rhythm()
    else panic("missed")
  expect rhythm.beat.period.is_near(F64(period), 0.005 * F64(period))
}

test "a 5m timer that drops the link at half of its ticks isn't given a longer period" {
  set_time_limit(120s)
  var rng = random.new(each(0..6))
  rhythm = rhythm_of_busy(timer(nonstop(1), 5 * minute).filter(_ => rng.below(2) == 0), nonstop(1))
  expect rhythm.beat.period.is_near(F64(5 * minute), 1.0)
}
