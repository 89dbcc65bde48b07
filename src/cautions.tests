import ./monitoring { Monitoring, Time }
import ./samples { hour, minute, monitored, quick_settings, second, timer }
import ./settings { Settings }

// Only tries the one period, and no dropouts count as one unless they're under 10s apart.
fn analyzed(dropouts: [Time], monitoring: Monitoring, period: Int) -> Analysis {
  settings = Settings { ..quick_settings(period, period), burst: 10 * second }
  analysis.analyze(dropouts, monitoring, settings)
}

// A timer with 45 repeats, and `others` dropouts off its beat.
fn cautions_on_timer(period: Int, others: Size = 0, given: Given = Given {}) -> List<Text> {
  monitoring = monitored([(0, 45 * period)])
  off_beat = List<Time>.filled_by(others, i => 7 * i * period + period / 2 + i * period / 17)
  dropouts = timer(monitoring, period) + off_beat
  found = analyzed(dropouts, monitoring, period)
  expect found.rhythm()?.repeats.size == 45 and found.bursts == 45 + others
  lines(dropouts, monitoring, found, given)
}

// Bursts 15m apart, with `merged` more dropouts in the first, and `strays` before monitoring began.
fn cautions_on_flaps(
  bursts: Size,
  merged: Size,
  strays: Size = 0,
  given: Given = Given {},
) -> List<Text> {
  monitoring = monitored([(0, 50 * 15 * minute)])
  dropouts = List<Time>.filled_by(bursts, i => i * 15 * minute)
    + List<Time>.filled_by(merged, i => (i + 1) * second)
    + List<Time>.filled_by(strays, i => -(i + 1) * second)
  found = analyzed(dropouts, monitoring, 15 * minute)
  expect found.bursts == bursts and (found.rhythm() is none) == (bursts < 3)
  lines(dropouts, monitoring, found, given)
}

const merging = "Many dropouts were merged into bursts. To look for a faster timer, lower --burst."

fn clock(step: Str) -> Text {
  "If your monitor only checks every {step}, this may be its clock: give --resolution {step}."
}

test "a period that rounds to whole minutes from 2m to 1h may be the monitor's clock" {
  (period, name) = each((2 * minute, "2m"), (7 * minute, "7m"), (59 * minute, "59m"), (hour, "1h"))
  expect cautions_on_timer(period + each(-490, 0, 490)) == [clock(name)]
  expect cautions_on_timer(period + each(-510, 510, 30 * second)).is_empty()
}

test "whole minutes below 2m or above 1h aren't suspected" {
  expect cautions_on_timer(each(minute, 61 * minute, 2 * hour)).is_empty()
}

test "the clock is suspected if nine tenths of the bursts are repeats, and no fewer" {
  expect cautions_on_timer(15 * minute, others: 5) == [clock("15m")]
  expect cautions_on_timer(15 * minute, others: 6).is_empty()
}

test "the clock isn't suspected if --resolution was given, or there's no rhythm" {
  expect cautions_on_timer(15 * minute, given: Given { resolution: true }).is_empty()
  expect cautions_on_flaps(bursts: each(0, 2), merged: 0).is_empty()
}

test "bursts are suspected if at least 10 dropouts were merged, with or without a rhythm" {
  (bursts, given) = (each(1, 2, 30), Given { resolution: true })
  expect cautions_on_flaps(bursts, merged: 10, given: given) == [merging]
  expect cautions_on_flaps(bursts, merged: 9, given: given).is_empty()
}

test "they have to be a fifth of the monitored dropouts, whatever lies outside the spans" {
  (strays, given) = (each(0, 100), Given { resolution: true })
  expect cautions_on_flaps(48, 12, strays, given) == [merging]
  expect cautions_on_flaps(49, 12, strays, given).is_empty()
}

test "the caution on polling comes first, and each option only silences its own" {
  expect cautions_on_flaps(30, 30) == [clock("15m"), merging]
  expect cautions_on_flaps(30, 30, given: Given { burst: true }) == [clock("15m")]
  expect cautions_on_flaps(30, 30, given: Given { resolution: true, burst: true }).is_empty()
}
