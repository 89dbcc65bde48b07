import random
import ./samples { hour, monitored, nonstop, second }

fn resolution_of(dropouts: [Time]) -> Int { apparent_resolution(dropouts, nonstop(1)) }

expect resolution_of([]) == minute
expect resolution_of([7000, 3_667_000]) == minute
expect resolution_of([90_000, 0, 20_000]) == 10_000
expect resolution_of([5, 6006]) == 1
expect resolution_of([7000, 3_607_000]) == five_minutes
expect resolution_of([5, 6]) == five_minutes

test "the five seconds include both ends, and may lie across the turn of the minute" {
  step = each(minute, five_minutes)
  expect resolution_of([step - 2000, 2 * step + 3000]) == step
  expect resolution_of([2 * step + 3000, step - 2000]) == step
  expect resolution_of([step, step - 2000, 2 * step + 3001]) == 1
}

test "five minutes is polling until a quarter of the monitored ticks have a dropout" {
  monitoring = monitored([(0, hour - 1)])
  expect apparent_resolution([0, 300_000], monitoring) == five_minutes
  expect apparent_resolution([0, 300_000, 900_000], monitoring) == minute

  // A tick counts once, and only if it was monitored.
  expect apparent_resolution([0, 1000, 300_000, 2 * hour], monitoring) == five_minutes
  expect apparent_resolution([0], monitored([(second, minute)])) == minute
}

// The rule in the owner's words, for whole seconds in the first two hours.
fn model(dropouts: [Int], spans: [(Int, Int)]) -> Int {
  for step in [300, 60] {
    for width in 0..=5 {
      for start in 0..step {
        if not dropouts.all(time => (time - start).floor_mod(step) <= width) { continue }
        ticks = List.filled_by(26, n => start + (n - 1) * step).filter(tick => {
          spans.any(((first, last)) => first <= tick + width and tick <= last)
        })

        hits = ticks.count(tick => dropouts.any(time => tick <= time <= tick + width))
        return if step == 300 and 4 * hits < ticks.size { 300 } else { 60 }
      }
    }
  }

  [60, 30, 20, 15, 12, 10, 6, 5, 4, 3, 2, 1].first_where(
    step => dropouts.all(time => (time - dropouts[0]) % step == 0)
  ) else panic("1 fits")
}

test "the resolution follows the rule, whatever the stamps and the spans" (seed: u32) {
  var rng = random.new(seed)
  (step, start, width) = (if seed % 3 == 0 { 60 } else { 300 }, rng.between(-6, 6), rng.below(8))
  dropouts = List.filled_by(rng.between(1, 6), _ => {
    start + rng.between(1, 23) * step + rng.between(0, width)
  })

  // The spans begin and end near ticks, where it matters.
  spans = List.filled_by(rng.between(1, 4), _ => {
    first = rng.between(1, 12) * 300 + rng.between(-8, 8)
    (first, first + max(rng.below(12) * 300 + rng.between(-8, 8), 0))
  })

  monitoring = monitored(spans.map(((first, last)) => (first * second, last * second)))
  times: List<Time> = dropouts.map(time => time * second)
  expect apparent_resolution(times, monitoring) == model(dropouts, spans) * second
}
