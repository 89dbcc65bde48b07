// Times and durations, as the summary and the chart write them.
import time
import zone { Zone }
import ./monitoring { Time }

const units: [(Int, Str); 3] = [(86_400_000, "d"), (3_600_000, "h"), (60_000, "m")]

fn nearest(ms: Int, step: Int) -> Int { (ms + step / 2) / step * step }

// Writes milliseconds as "1h 37m 12.5s", rounded to a multiple of `step`.
pub fn duration(ms: Int, step: Int = 1000) -> Text {
  var left = nearest(ms, step), parts = List<Text>()
  for (size, symbol) in units {
    if left >= size { parts.push("{left / size}{symbol}") }
    left %= size
  }

  if left > 0 or parts.is_empty() { parts.push("{F64(left) / 1000.0}s") }
  parts.join(" ")
}

expect duration(5_832_460, 100) == "1h 37m 12.5s"
expect duration(86_399_600) == "1d"
expect duration(90_005_000) == "1d 1h 5s"
expect duration(0) == "0s"

// A measured length as it's written, with fewer decimals the longer it is.
pub fn rounded(ms: F64) -> Int {
  whole = ms.round().to_int() else panic("a period is finite")
  nearest(whole, if whole < 60_000 { 10 } else if whole < 86_400_000 { 100 } else { 1000 })
}

pub fn period(ms: F64) -> Text { duration(rounded(ms), 1) }

expect period(1234.6) == "1.24s"
expect period(599_987.0) == "10m"

// An offset from UTC, as "+05:30". Only old ones have seconds.
pub fn offset(seconds: Int) -> Text {
  (sign, size) = (if seconds < 0 { "-" } else { "+" }, seconds.abs())
  minutes = "{sign}{(size / 3600).zero_pad(2)}:{(size / 60 % 60).zero_pad(2)}"
  if size % 60 == 0 { minutes } else { "{minutes}:{(size % 60).zero_pad(2)}" }
}

expect [0, 19_800, -12_600, -75].map(seconds => offset(seconds))
  == ["+00:00", "+05:30", "-03:30", "-00:01:15"]

fn in_utc(at: Time) -> Text { "{time.Timestamp.of(Moment.from_ms(at))}" }

// What the clocks show at a time, and their offset in seconds. Beyond the years that can be
// written, it falls back to UTC.
fn on_clock(at: Time, clocks: Zone) -> (Time, Int) {
  // Together they always give the same moment.
  claim result.0 - 1000 * result.1 == at

  ahead = clocks.offset_at(Moment.from_ms(at)).seconds
  if Time.of(at + 1000 * ahead) is some(reading) { (reading, ahead) } else { (at, 0) }
}

pub fn timestamp(at: Time, clocks: Zone?) -> Text {
  (reading, ahead) = on_clock(at, clocks else return in_utc(at))
  "{in_utc(reading).trim_suffix("Z")}{offset(ahead)}"
}

expect timestamp(1_772_442_900_000, none) == "2026-03-02T09:15:00Z"
