// Guesses a timer's period from the gaps between dropouts, which restarts hardly disturb.
import ./beat { Beat, Record }

// Other dropouts may come between two repeats, so gaps are taken to this many later ones.
const neighbors = 8

// From each time, or each turn, to each of the next `count`.
fn sorted_gaps(values: [Int], count: Size) -> List<Int> {
  var gaps = List<Int>()
  for at, value in values {
    for later in values[at + 1..].first_items(count) { gaps.push(later - value) }
  }

  gaps.sorted()
}

fn median_gap(record: Record) -> Int? {
  gaps = sorted_gaps(record.times, 1)
  gaps.get(gaps.size / 2)
}

// Each gap begins a bunch, with those that are up to `width` longer. Chance makes one `usual` in
// size.
data Bunches { width: Int, sizes: List<Int>, usual: F64 }

fn Bunches.new(record: Record, gaps: [Int], width: Int) -> Bunches {
  var sizes = List<Int>(), end = 0
  for at, gap in gaps {
    while end < gaps.size and gaps[end] <= gap + width { end += 1 }
    sizes.push(end - at)
  }

  usual = F64(record.times.size).powi(2) * F64(width + record.tick) / F64(record.monitoring.total)
  Bunches { width, sizes, usual }
}

fn Bunches.fullest(self) -> F64 { F64(@sizes.max() else panic("there are gaps")) }

// How unlikely chance is to make the fullest, as a log-likelihood ratio.
fn Bunches.surprise(self) -> F64 {
  excess = @fullest() - @usual
  if excess > 0.0 { @fullest() * (@fullest() / @usual).ln() - excess } else { 0.0 }
}

// A timer makes about as many gaps of one turn as of two or three. The lag between two branches
// with the same timer makes half as many.
const nearly_as_full = 0.7

// The shortest bunch that's about as full as any, and its width.
fn first_bunch(record: Record) -> (List<Int>, Int)? {
  gaps = sorted_gaps(record.times, neighbors)
  typical = try median_gap(record)

  // A wider bunch could hold the gaps of both one turn and two.
  var best = Bunches(record, gaps, record.resolution), width = 2 * record.resolution
  while 2 * width <= typical {
    wider = Bunches(record, gaps, width)
    if wider.surprise() > best.surprise() { best = wider }
    width *= 2
  }

  Bunches { sizes, usual, .. } = best
  first =
    try sizes.find_where(size => F64(size) - usual >= nearly_as_full * (best.fullest() - usual))

  // That bunch may only catch the near side of the gaps, and one that overlaps it the rest.
  start = first + try sizes[first..first + sizes[first]].find_max_by(size => size)
  (copy gaps[start..start + sizes[start]], best.width)
}

// Beats at that bunch's mean and its median, whose anchors mean nothing. The mean suits a period
// that falls between ticks, but other dropouts pull it away from one of whole ticks.
pub fn likely_beats(record: Record) -> List<Beat> {
  (bunch, width) = first_bunch(record) else return []
  var periods: List<F64> = [bunch.sum(gap => F64(gap)) / F64(bunch.size)]
  periods.push_unique(F64(bunch[bunch.size / 2]))
  periods.filter_map(period => {
    most = record.most_columns_in(period)
    if most < 2 { return none }
    Beat { anchor: 0.0, period, columns: (period / F64(2 * width)).to_int_clamped(2, most) }
  })
}

// A median gap that's below this share of the period may be the lag between branches with the same
// timer.
const least_median = 0.75

// A beat whose period is the median gap, which jumps don't bend, with a window like the steady one.
pub fn median_beat(record: Record, steady: Beat) -> Beat? {
  period = F64(try median_gap(record))
  most = record.most_columns_in(period)
  if most < 2 or period < least_median * steady.period { return none }
  Beat { ..steady, period, columns: (period / steady.window()).to_int_clamped(2, most) }
}

// Misses make some gaps twice or three times the spacing, and a few may be as common as it is.
const gaps_to_try = 4

// One turn, and the commonest gaps between these turns.
pub fn likely_steps(turns: [Int]) -> List<Int> {
  var counts = Map<Int, Int>(), steps: List<Int> = [1]
  for gap in sorted_gaps(turns, 1) { counts.increment(gap) }
  ranked = counts.map((gap, count) => (-count, gap)).sorted()
  for (_, gap) in ranked.first_items(gaps_to_try) { steps.push_unique(gap) }
  steps
}
