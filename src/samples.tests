// Made-up records for the tests, and settings to search them with.
import random
import ./folding { Range }
import ./monitoring { Monitoring, Span, Time }
import ./settings { Settings }

pub const second = 1000
pub const minute = 60_000
pub const hour = 3_600_000
pub const day = 86_400_000

// Tries these periods, with the fewest shuffles that are allowed.
pub fn quick_settings(shortest: Int, longest: Int, resolution: Int = 1) -> Settings {
  Settings {
    range: Range { shortest, longest },
    burst: 2 * minute,
    resolution,
    shuffles: 19,
    seed: 1,
  }
}

pub fn monitored(pairs: [(Int, Int)]) -> Monitoring {
  Monitoring.of(pairs.map(((first, last)) => Span { first, last })) else panic("there are spans")
}

pub fn nonstop(days: Int) -> Monitoring { monitored([(0, days * day - 1)]) }

pub fn office_hours(days: Int) -> Monitoring {
  monitored(List.filled_by(days, d => (d * day + 9 * hour, d * day + 17 * hour)))
}

// The monitored expiries of a timer, each up to `jitter` late.
pub fn timer(monitoring: Monitoring, period: Int, jitter: Int = 0) -> List<Time> {
  var rng = random.new(period), times = List<Time>(), due = period / 3
  while due <= monitoring.extent().last {
    time = due + rng.between(0, jitter)
    if monitoring.reading_at(time) is not none { times.push(time) }
    due += period
  }

  times
}

pub fn noise(monitoring: Monitoring, count: Size, seed: Int) -> List<Time> {
  var rng = random.new(seed)
  List.filled_by(count, _ => monitoring.time_at(rng.below(monitoring.total))).sorted()
}

// What's logged if the link drops `count` times in a row, `apart` from one another.
pub fn flapping(times: [Time], count: Size, apart: Int) -> List<Time> {
  times.flat_map(time => List<Time>.filled_by(count, again => time + again * apart))
}

// What a monitor logs if it checks every `tick`, and stamps the time up to `late` after that.
pub fn polled(times: [Time], tick: Int, late: Int = 0) -> List<Time> {
  var ticks = times.map(time => time.ceil_div(tick)).sorted(), rng = random.new(times.size)
  ticks.dedup()
  ticks.map(number => number * tick + rng.between(0, late))
}
