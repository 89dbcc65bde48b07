// A monitor that polls only sees a dropout at one of its *ticks*, and stamps it a little late.
import ./monitoring { Monitoring, Span, Time }

const minute = 60_000
const five_minutes = 300_000

// How far the stamps may stray from one another, and still be taken for polling.
const usual_spread = 5000

// The stamps of tick n fall from `first + n * step` until `spread` after that.
data Ticks { step: Int, first: Int, spread: Int }

// The ticks that are `step` apart and hold every dropout, unless the stamps would have to spread
// by more than `limit`. There are none without a dropout.
fn Ticks.of(dropouts: [Time], step: Int, limit: Int) -> Ticks? {
  require 0 <= 2 * limit < step

  origin = try dropouts.first()
  var early = 0, late = 0
  for time in dropouts {
    offset = (time - origin + step / 2).floor_mod(step) - step / 2
    (early, late) = (min(early, offset), max(late, offset))
  }

  if late - early > limit { return none }
  Ticks { step, first: (origin + early).floor_mod(step), spread: late - early }
}

fn Ticks.number(self, time: Time) -> Int { (time - @first).floor_div(@step) }

// The ticks that were monitored at all, with their numbers in place of times.
fn Ticks.monitored(self, monitoring: Monitoring) -> Monitoring? {
  Monitoring.of(monitoring.spans.filter_map(span => {
    first = (span.first - @first - @spread).ceil_div(@step)
    last = @number(span.last)
    if first <= last { Span { first, last } } else { none }
  }))
}

// True if fewer than a quarter of the monitored ticks have a dropout.
fn Ticks.are_seldom_hit(self, dropouts: [Time], monitoring: Monitoring) -> Bool {
  monitored = @monitored(monitoring) else return false
  hit = dropouts.map(time => @number(time)).filter(tick => monitored.reading_at(tick) is not none)
  4 * Set.of(hit).size < monitored.total
}

// The step that the times seem to be good to. A longer common step may well be the rhythm itself,
// and so may five minutes, if many of those ticks have a dropout.
pub fn apparent_resolution(dropouts: [Time], monitoring: Monitoring) -> Int {
  if Ticks.of(dropouts, five_minutes, usual_spread) is some(ticks) {
    if ticks.are_seldom_hit(dropouts, monitoring) { return five_minutes }
  }

  if Ticks.of(dropouts, minute, usual_spread) is not none { return minute }
  var step = minute
  for time in dropouts { step = step.gcd(time - dropouts[0]) }
  step
}
