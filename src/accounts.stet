// An *account* explains a record as the runs of one timer. This module draws accounts up from a
// guess at the beat, and says what each is worth.
import ./beat { Beat, Hit, Record }
import ./monitoring { Monitoring, Span }
import ./runs { Run, beat_through, common_period, extents, find_runs }
import ./score { Contrast, Score, line_cost, min_repeats }

pub type Account {
  pub readonly runs: List<Run>,
  pub readonly period: F64,  // fitted to all the runs together
  pub readonly columns: Int,
  pub readonly most_turns: F64,  // from one restart to the next, in the run that has the most
  pub readonly hit_rate: F64,    // the share of the monitored turns that have a repeat
  pub readonly merit: F64,       // can be compared with the score of a single beat
}

// How the beat fares in a run's extent alone.
fn contrast_in(record: Record, extent: Span, beat: Beat) -> Contrast {
  (first, last) = (extent.first, extent.last)
  (spans, times) = (record.monitoring.spans, record.times)
  touched =
    spans[spans.partition_point(s => s.last < first)..spans.partition_point(s => s.first <= last)]
  clipped = touched.map(s => Span { first: max(s.first, first), last: min(s.last, last) })
  monitoring = Monitoring.of(clipped) else panic("a run was monitored")
  inside = times[times.partition_point(t => t < first)..times.partition_point(t => t <= last)]
  Record { ..record, times: inside, monitoring }.tally(beat).contrast
}

// Each run is scored on its own one of the `beats`. That pays for being picked out of `phases`
// others, and each jump for when it falls. Or else a timer that only misses often would be cut
// wherever luck left every other turn empty.
fn Account.new(
  record: Record,
  take runs: List<Run>,
  period: F64,
  beats: [Beat],
  phases: Int,
) -> Account {
  var parts = List<Contrast>(), cost = 0.0, longest = 0
  for at, extent in extents(record, runs) {
    parts.push(contrast_in(record, extent, beats[at]))
    cost += line_cost(phases)
    if at > 0 { cost += 100.0 * F64(runs[at].size).ln() }
    longest = max(longest, extent.length())
  }

  whole = Contrast {
    hits: parts.sum(part => part.hits),
    cells: parts.sum(part => part.cells),
    other_hits: parts.sum(part => part.other_hits),
    other_cells: parts.sum(part => part.other_cells),
  }

  Account {
    runs,
    period,
    columns: beats[0].columns,
    most_turns: (F64(longest) / period).round() + 1.0,
    hit_rate: F64(whole.hits) / F64(whole.cells),
    merit: F64(whole.score()) - cost,
  }
}

pub fn Account.score(self) -> Score { @merit.round().to_int_clamped(0) }

// For jumps by whole turns of the steady beat, which leave each run on a line of its multiple. All
// the hits are on one such line or another, so it takes few of them to show a jump.
pub fn on_lines(record: Record, steady: Beat, hits: [Hit], step: Int) -> Account? {
  multiple = steady.every_nth(step, 0)
  runs = find_runs(hits.map(hit => hit.time), multiple, 1)
  period = try common_period(runs)
  lines = runs.map(run => {
    own = beat_through(run, multiple.period, multiple.columns)
    turn = (own.anchor - steady.anchor) / steady.period
    Beat { ..multiple, anchor: steady.anchor + turn.round() * steady.period }
  })

  Account(record, runs, period, lines, step)
}

// For other jumps, which widen the window of a single beat and bend its period. Each account gives
// the next a truer period, so the window can be narrowed step by step.
pub fn narrowing(record: Record, rough: Beat) -> List<Account> {
  var beat = rough, accounts = List<Account>()
  loop {
    runs = find_runs(record.times, beat, min_repeats)
    beat.period = common_period(runs) else return accounts
    beats = runs.map(run => beat_through(run, beat.period, beat.columns))
    account = Account(record, runs, beat.period, beats, beat.columns)
    is_better = accounts.all(other => account.merit > other.merit)
    accounts.push(account)

    most = record.most_columns_in(beat.period)
    if beat.columns < most {
      beat.columns = min(beat.columns + max(beat.columns / 2, 1), most)
    } else if not is_better {
      return accounts
    }
  }
}
