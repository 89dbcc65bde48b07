import random
import ./analysis { Settings }
import ./folding { Range }
import ./samples { minute, noise, nonstop, office_hours, polled, second, timer }

type Logger = exact | flapping | twice | late_polls

fn logged(logger: Logger, times: [Time]) -> List<Time> {
  match logger {
    :exact => copy times
    :flapping => times.flat_map(time => List<Time>.filled_by(3, i => time + i * second))
    :twice => times + times
    :late_polls => polled(times, minute, 4 * second)
  }
}

test "the summary counts as many repeats as the chart picks out" {
  set_time_limit(120s)
  (logger, seed) = (each(Logger.all), each(0..8))
  monitoring = if seed % 2 == 0 { nonstop(7) } else { office_hours(14) }
  var rng = random.new(seed)
  period = rng.between(90 * minute, 150 * minute)
  dropouts = logged(logger, timer(monitoring, period, 20 * second) + noise(monitoring, 30, seed))
  settings = Settings {
    range: Range { shortest: period, longest: period },
    burst: 2 * minute,
    resolution: if logger == :late_polls { minute } else { 1 },
    shuffles: 19,
    seed,
  }

  picture = svg(dropouts, monitoring, analysis.analyze(dropouts, monitoring, settings), [])
  red = picture.count("<circle class='repeat'")
  expect red > 20 and picture.contains(">{red} of ")
}
