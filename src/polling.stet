// A monitor that polls only sees a dropout at one of its *ticks*, and stamps it a little late.
part proofs/polling

import ./monitoring { Monitoring, Span, Time, is_covered, total_counts_moments }
import ./score { Contrast }

const minute = 60_000
pub const five_minutes = 300_000

// How far the stamps may spread, and still be taken for polling.
const usual_spread = 5000

// The stamps of tick n fall from `first + n * step` until `spread` after that.
data Ticks { step: Int, first: Int, spread: Int } where step > 0

// The ticks that are `step` apart and hold every dropout, unless the stamps would have to spread
// by more than `limit`. There are none without a dropout.
fn Ticks.of(dropouts: [Time], step: Int, limit: Int) -> Ticks? {
  require 0 <= 2 * limit < step

  origin = try dropouts.first()
  offsets = dropouts.map(time => (time - origin + step / 2).floor_mod(step) - step / 2)
  early = offsets.min() else panic("there's a dropout")
  late = offsets.max() else panic("there's a dropout")
  if late - early > limit { return none }
  Ticks { step, first: (origin + early).floor_mod(step), spread: late - early }
}

fn Ticks.number(self, time: Int) -> Int { (time - @first).floor_div(@step) }

fn Ticks.middle(self, number: Int) -> Int { @first + number * @step + @spread / 2 }

// The ticks that were monitored at all, with their numbers in place of times. The first `head` and
// the last `tail` of each span don't count.
fn Ticks.monitored(self, monitoring: Monitoring, head: Int = 0, tail: Int = 0) -> Monitoring? {
  Monitoring.of(monitoring.spans.filter_map(span => {
    first = (span.first + head - @first - @spread).ceil_div(@step)
    last = @number(span.last - tail)
    if first <= last { Span { first, last } } else { none }
  }))
}

// Those of the numbered ticks that have a dropout.
fn Ticks.hits(self, dropouts: [Time], numbers: Monitoring) -> Set<Int> {
  claim every n: Int {
    result.has(n)
      == (is_covered(numbers.spans, n)
        and any time in dropouts { (time - @first).floor_div(@step) == n })
  }

  Set.of(dropouts.map(time => @number(time)).filter(tick => numbers.reading_at(tick) is not none))
}

spec fn are_in_five_seconds(dropouts: [Time], step: Int, start: Int) -> Bool {
  every time in dropouts { (time - start).floor_mod(step) <= 5000 }
}

spec fn are_close(dropouts: [Time], step: Int) -> Bool {
  every a in dropouts, b in dropouts { (a - b + 5000).floor_mod(step) <= 10_000 }
}

spec fn divides_all(dropouts: [Time], step: Int) -> Bool {
  step > 0 and 60_000 % step == 0 and every time in dropouts { (time - dropouts[0]) % step == 0 }
}

// Each dropout is from 0 to `spread` after a five-minute tick, and no narrower slot would do.
spec fn is_slot(dropouts: [Time], start: Int, spread: Int) -> Bool {
  0 <= start < 300_000
    and 0 <= spread <= 5000
    and every time in dropouts { (time - start).floor_mod(300_000) <= spread }
    and any time in dropouts { (time - start).floor_mod(300_000) == 0 }
    and any time in dropouts { (time - start).floor_mod(300_000) == spread }
}

spec fn is_watched(spans: [Span], from: Int, spread: Int) -> Bool {
  any span in spans { span.first <= from + spread and from <= span.last }
}

spec fn has_dropout(dropouts: [Time], from: Int, spread: Int) -> Bool {
  any time in dropouts { from <= time <= from + spread }
}

// The numbers of all the five-minute ticks that the spans could touch, and a few more.
spec fn ticks_around(spans: [Span]) -> [Int] {
  if spans.is_empty() { return [] }
  range_list(
    spans[0].first.floor_div(300_000) - 2,
    spans[spans.size - 1].last.floor_div(300_000) + 1,
  )
}

spec fn is_under_a_quarter(dropouts: [Time], spans: [Span], start: Int, spread: Int) -> Bool {
  watched = ticks_around(spans).count(n => is_watched(spans, start + n * 300_000, spread))
  hit = ticks_around(spans).count(n => {
    is_watched(spans, start + n * 300_000, spread)
      and has_dropout(dropouts, start + n * 300_000, spread)
  })

  4 * hit < watched
}

// The five-minute ticks that hold every dropout, if there are such.
fn five_minute_ticks(dropouts: [Time]) -> Ticks? {
  claim if result is some(ticks) {
    ticks.step == 300_000 and is_slot(dropouts, ticks.first, ticks.spread)
  }

  claim every start: Int, spread: Int {
    if is_slot(dropouts, start, spread) {
      result is some(ticks) and ticks.first == start and ticks.spread == spread
    }
  }

  Ticks.of(dropouts, five_minutes, usual_spread)
}

// True if fewer than a quarter of the monitored ticks have a dropout.
fn Ticks.are_seldom_hit(self, dropouts: [Time], monitoring: Monitoring) -> Bool {
  proved require @step == 300_000 and is_slot(dropouts, @first, @spread)
  claim result == is_under_a_quarter(dropouts, monitoring.spans, @first, @spread)

  numbers = @monitored(monitoring) else return false
  hits = @hits(dropouts, numbers)
  proof counts_decide_the_quarter(dropouts, monitoring, @first, @spread, numbers, hits.keys())
  4 * hits.size < numbers.total
}

// The step that the times seem to be good to. A longer common step may well be the rhythm itself,
// and so may five minutes, if many of those ticks have a dropout.
pub fn apparent_resolution(dropouts: [Time], monitoring: Monitoring) -> Int {
  claim if dropouts.is_empty() { result == 60_000 }

  // Polling on the minute is never taken for exact times, wherever in the minute it falls.
  claim every start: Int {
    if are_in_five_seconds(dropouts, 60_000, start) { result == 60_000 or result == 300_000 }
  }

  // Dropouts are only blurred by a minute, or by five, if they all keep to such ticks.
  claim if result == 60_000 { are_close(dropouts, 60_000) }
  claim if result > 60_000 { are_close(dropouts, 300_000) }

  // On such ticks, it's five minutes exactly when under a quarter of those monitored have a
  // dropout.
  claim every start: Int, spread: Int {
    if is_slot(dropouts, start, spread) {
      (result == 300_000) == is_under_a_quarter(dropouts, monitoring.spans, start, spread)
    }
  }

  // Otherwise it's the longest step that divides a minute and every gap.
  claim if result < 60_000 { divides_all(dropouts, result) }
  claim every other in 1..=60_000 {
    if divides_all(dropouts, other) { other <= result }
  }

  if five_minute_ticks(dropouts) is some(ticks) and ticks.are_seldom_hit(dropouts, monitoring) {
    return five_minutes
  }

  if Ticks.of(dropouts, minute, usual_spread) is not none { return minute }
  var step = minute
  for at, time in dropouts {
    invariant 0 < step <= minute
    invariant divides_all(dropouts[..at], step)
    invariant every other in 1..=60_000 {
      if divides_all(dropouts, other) { step % other == 0 }
    }

    step = step.gcd(time - dropouts[0])
  }

  step
}

// True if the times may be five-minute polls after all, though too many for `apparent_resolution`.
pub fn may_be_busy_polls(dropouts: [Time], resolution: Int) -> Bool {
  resolution == minute and five_minute_ticks(dropouts) is not none
}

// Luck leaves a shortfall with a higher score than this about one time in 40.
const clear_shortfall = 200

// The monitored ticks that can be trusted. One on the very edge of a span may not have been
// checked, or its stamp may fall outside, and that would show as a rhythm of the spans. So those at
// the starts or at the ends are left out if they have clearly fewer dropouts than the rest.
fn Ticks.checked(self, dropouts: [Time], monitoring: Monitoring) -> Monitoring? {
  edge = @spread + @step / 10
  var numbers = try @monitored(monitoring), head = 0
  for is_start in [true, false] {
    (from, to) = if is_start { (edge, 0) } else { (head, edge) }
    inner = @monitored(monitoring, from, to) else continue
    hits = @hits(dropouts, inner).size
    contrast = Contrast {
      hits,
      cells: inner.total,
      other_hits: @hits(dropouts, numbers).size - hits,
      other_cells: F64(numbers.total - inner.total),
    }

    if contrast.score() > clear_shortfall { (numbers, head) = (inner, from) }
  }

  numbers
}

// A record as it's searched. If it was polled, each span covers whole ticks, with any dropout at
// the middle of its own. If not, it's as it was given, and `tick` is 1.
// `stamps` has the monitored dropouts as they were logged.
pub type Log {
  pub readonly dropouts: List<Time>,
  pub readonly monitoring: Monitoring,
  pub readonly tick: Int,
  pub readonly stamps: List<Time>,
  ticks: Ticks?,
}

fn Log.polled(seen: [Time], monitoring: Monitoring, tick: Int) -> Log? {
  // Whole seconds are too fine to matter.
  if tick <= 1000 { return none }
  ticks = try Ticks.of(seen, tick, tick / 2 - 1)
  numbers = try ticks.checked(seen, monitoring)
  var spans = List<Span>(), middles = List<Time>()
  for range in numbers.spans {
    first = try Time.of(ticks.middle(range.first) - tick / 2)
    last = try Time.of(ticks.middle(range.last + 1) - tick / 2 - 1)
    spans.push(Span { first, last })
  }

  for time in seen { middles.push(try Time.of(ticks.middle(ticks.number(time)))) }
  Log { dropouts: middles, monitoring: try Monitoring.of(spans), tick, stamps: seen, ticks }
}

pub fn Log.new(dropouts: [Time], monitoring: Monitoring, resolution: Int) -> Log {
  claim every time: Time {
    result.stamps.has(time) == (dropouts.has(time) and is_covered(monitoring.spans, time))
  }

  seen = dropouts.filter(time => monitoring.reading_at(time) is not none)
  Log.polled(seen, monitoring, resolution)
    else Log { dropouts: seen, monitoring, tick: 1, stamps: seen, ticks: none }
}

// The time that a dropout is searched at.
pub spec fn Log.searched_time(self, stamp: Time) -> Int {
  ticks = @ticks else return stamp
  ticks.first + (stamp - ticks.first).floor_div(ticks.step) * ticks.step + ticks.spread / 2
}

// For each time that's searched, the first stamp that it stands for.
pub fn Log.first_stamps(self) -> Map<Int, Time> {
  claim every time, stamp in result { @stamps.has(stamp) and @searched_time(stamp) == time }

  var firsts = Map<Int, Time>()
  for stamp in @stamps {
    time = if @ticks is some(ticks) { ticks.middle(ticks.number(stamp)) } else { stamp }
    firsts[time] = min(stamp, firsts.get(time) else stamp)
  }

  firsts
}

// The least time between bursts that end after `gap` of quiet. A tick can only have one.
pub fn Log.burst_gap(self, gap: Int) -> Int {
  if @tick == 1 { gap } else { max(gap, 1).round_up(@tick) }
}
