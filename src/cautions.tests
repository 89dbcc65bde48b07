import ./analysis { Settings }
import ./folding { Range }
import ./monitoring { Monitoring, Time }
import ./samples { hour, minute, monitored, second, timer }

// Only tries the one period, and no dropouts count as one unless they're under 10s apart.
fn analyzed(dropouts: [Time], monitoring: Monitoring, period: Int) -> Analysis {
  range = Range { shortest: period, longest: period }
  settings = Settings { range, burst: 10 * second, resolution: 1, shuffles: 19, seed: 1 }
  analysis.analyze(dropouts, monitoring, settings)
}

// A timer with 45 repeats, and `others` dropouts off its beat.
fn cautions_on_timer(period: Int, others: Size = 0, given: Given = Given {}) -> List<Text> {
  monitoring = monitored([(0, 45 * period)])
  strays = List<Time>.filled_by(others, i => 7 * i * period + period / 2 + i * period / 17)
  found = analyzed(timer(monitoring, period) + strays, monitoring, period)
  expect found.rhythm()?.repeats.size == 45 and found.bursts == 45 + others
  lines(found, given)
}

fn clock(step: Str) -> Text {
  "If your monitor only checks every {step}, this may be its clock: give --resolution {step}."
}

test "a period that rounds to whole minutes from 2m to 1h may be the monitor's clock" {
  (period, name) = each((2 * minute, "2m"), (7 * minute, "7m"), (59 * minute, "59m"), (hour, "1h"))
  expect cautions_on_timer(period + each(-490, 0, 490)) == [clock(name)]
  expect cautions_on_timer(period + each(-510, 510, 30 * second)).is_empty()
}

test "whole minutes below 2m or above 1h aren't suspected" {
  expect cautions_on_timer(each(minute, 61 * minute, 2 * hour)).is_empty()
}

test "the clock is suspected if nine tenths of the bursts are repeats, and no fewer" {
  expect cautions_on_timer(15 * minute, others: 5) == [clock("15m")]
  expect cautions_on_timer(15 * minute, others: 6).is_empty()
}

test "the clock isn't suspected if --resolution was given, or there's no rhythm" {
  expect cautions_on_timer(15 * minute, given: Given { resolution: true }).is_empty()
  dropouts = List<Time>.filled_by(each(0, 2), i => i * 15 * minute)
  expect lines(analyzed(dropouts, monitored([(0, hour)]), 15 * minute), Given {}).is_empty()
}
