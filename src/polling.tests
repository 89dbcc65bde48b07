import random
import ./samples { hour, monitored, nonstop, second }

fn resolution_of(dropouts: [Time]) -> Int { apparent_resolution(dropouts, nonstop(1)) }

expect resolution_of([]) == minute
expect resolution_of([7000, 3_667_000]) == minute
expect resolution_of([90_000, 0, 20_000]) == 10_000
expect resolution_of([5, 6006]) == 1
expect resolution_of([7000, 3_607_000]) == five_minutes
expect resolution_of([5, 6]) == five_minutes

test "the five seconds include both ends, and may lie across the turn of the minute" {
  step = each(minute, five_minutes)
  expect resolution_of([step - 2000, 2 * step + 3000]) == step
  expect resolution_of([2 * step + 3000, step - 2000]) == step
  expect resolution_of([step, step - 2000, 2 * step + 3001]) == 1
}

test "five minutes is polling until a quarter of the monitored ticks have a dropout" {
  monitoring = monitored([(0, hour - 1)])
  expect apparent_resolution([0, 300_000], monitoring) == five_minutes
  expect apparent_resolution([0, 300_000, 900_000], monitoring) == minute

  // A tick counts once, and only if it was monitored.
  expect apparent_resolution([0, 1000, 300_000, 2 * hour], monitoring) == five_minutes
  expect apparent_resolution([0], monitored([(second, minute)])) == minute
}

// The rule in the owner's words, for whole seconds in the first two hours.
fn model(dropouts: [Int], spans: [(Int, Int)]) -> Int {
  for step in [300, 60] {
    for width in 0..=5 {
      for start in 0..step {
        if not dropouts.all(time => (time - start).floor_mod(step) <= width) { continue }
        ticks = List.filled_by(26, n => start + (n - 1) * step).filter(tick => {
          spans.any(((first, last)) => first <= tick + width and tick <= last)
        })

        hits = ticks.count(tick => dropouts.any(time => tick <= time <= tick + width))
        return if step == 300 and 4 * hits < ticks.size { 300 } else { 60 }
      }
    }
  }

  [60, 30, 20, 15, 12, 10, 6, 5, 4, 3, 2, 1].first_where(
    step => dropouts.all(time => (time - dropouts[0]) % step == 0)
  ) else panic("1 fits")
}

test "the resolution follows the rule, whatever the stamps and the spans" (seed: u32) {
  var rng = random.new(seed)
  (step, start, width) = (if seed % 3 == 0 { 60 } else { 300 }, rng.between(-6, 6), rng.below(8))
  dropouts = List.filled_by(rng.between(1, 6), _ => {
    start + rng.between(1, 23) * step + rng.between(0, width)
  })

  // The spans begin and end near ticks, where it matters.
  spans = List.filled_by(rng.between(1, 4), _ => {
    first = rng.between(1, 12) * 300 + rng.between(-8, 8)
    (first, first + max(rng.below(12) * 300 + rng.between(-8, 8), 0))
  })

  monitoring = monitored(spans.map(((first, last)) => (first * second, last * second)))
  times: List<Time> = dropouts.map(time => time * second)
  expect apparent_resolution(times, monitoring) == model(dropouts, spans) * second
}

test "a polled log is searched in whole ticks, without the dropouts that nobody monitored" {
  monitoring = monitored([(50_000, 181_000), (250_000, 290_000), (360_000, 360_000)])
  log = Log([58_000, 182_000, 122_000], monitoring, minute)
  expect log.dropouts == [60_000, 120_000]
  expect log.monitoring.spans
    == [Span { first: 30_000, last: 209_999 }, Span { first: 330_000, last: 389_999 }]
}

test "times that keep to no ticks are searched as they were given" {
  dropouts: List<Time> = [0, 20_000, 40_000]
  log = Log(dropouts, nonstop(1), minute)
  expect (log.dropouts, log.monitoring.spans, log.tick) == (dropouts, nonstop(1).spans, 1)
}

test "the ticks at the ends of the spans count only if they have their share of dropouts" {
  monitoring = monitored(List.filled_by(20, i => (i * hour, i * hour + 2 * minute)))
  (minutes, ticks) = each(([0, 1], 40), ([1, 2], 40), ([1, 1], 20), ([0, 2], 60), ([2, 2], 40))
  dropouts = List<Time>.filled_by(40, i => i / 2 * hour + minutes[i % 2] * minute)
  expect Log(dropouts, monitoring, minute).monitoring.total == ticks * minute
}

test "any record can be made into a log" (dropouts: List<Time>, start: Span, others: List<Span>) {
  monitoring = Monitoring.of(others + [start]) else panic("there's a span")
  tick = each(apparent_resolution(dropouts, monitoring), 1001, 24 * hour)
  log = Log(dropouts, monitoring, tick)
  expect log.monitoring.total % log.tick == 0
}
