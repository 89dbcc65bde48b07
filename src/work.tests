import ./samples {
  day, hour, minute, monitored, noise, nonstop, polled, quick_settings, second, timer,
}

test "a year at short periods is known to be slow" {
  dropouts = noise(nonstop(365), 8000, 1)
  expect is_slow(dropouts, nonstop(365), quick_settings(10 * minute, day))
  expect not is_slow(dropouts, nonstop(365), quick_settings(6 * hour, day))
}

fn each_minute(days: Int) -> Monitoring {
  monitored(List.filled_by(days * 1440, i => (i * minute, i * minute + 59 * second)))
}

test "a month with a span for each minute is known to be slow, unless polling joins them" {
  monitoring = each_minute(30)
  dropouts = noise(monitoring, 500, 1)
  expect is_slow(dropouts, monitoring, Settings {
    ..quick_settings(10 * minute, day),
    shuffles: 99,
  })

  by_minute = Settings { ..quick_settings(10 * minute, day, minute), shuffles: 99 }
  expect not is_slow(polled(dropouts, minute), monitoring, by_minute)
}

type Burden = days | dropouts | spans | shuffles | trials

test "enough of any one thing makes a quick search slow" {
  burden = each(Burden.all)
  (quick, few) = (quick_settings(10 * minute, day), noise(nonstop(60), 100, 1))
  expect not is_slow(few, nonstop(60), quick)
  expect match burden {
    :days => is_slow(few, nonstop(6000), quick)
    :dropouts => is_slow(timer(nonstop(60), 3 * minute), nonstop(60), quick)
    :spans => is_slow(few, each_minute(60), quick)
    :shuffles => is_slow(few, nonstop(60), Settings { ..quick, shuffles: 9999 })
    :trials => is_slow(few, nonstop(60), quick_settings(second, day))
  }
}
