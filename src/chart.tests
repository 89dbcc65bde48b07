import random
import ./samples {
  flapping, minute, noise, nonstop, office_hours, polled, quick_settings, second, timer,
}
import ./settings { Settings }

test "the summary counts as many repeats as the chart picks out" {
  set_time_limit(120s)
  seed = each(0..8)
  monitoring = if seed % 2 == 0 { nonstop(7) } else { office_hours(14) }
  var rng = random.new(seed)
  period = rng.between(90 * minute, 150 * minute)
  times = timer(monitoring, period, 20 * second) + noise(monitoring, 30, seed)
  (dropouts, resolution) = each(
    (times, 1),
    (flapping(times, 3, second), 1),
    (times + times, 1),
    (polled(times, minute, 4 * second), minute),
  )

  settings = Settings { ..quick_settings(period, period, resolution), seed }
  picture = svg(dropouts, monitoring, analysis.analyze(dropouts, monitoring, settings), [])
  red = picture.count("<circle class='repeat'")
  expect red > 20 and picture.contains(">{red} of ")
}
