// A timer that restarts keeps its spacing within each *run* of repeats, and jumps between runs. No
// one beat passes through them all, but a fraction of the period may, or a period that's a bit off.
import ./accounts { Account }
import ./beat { Beat, Record }
import ./gaps
import ./runs { beat_through, period_error }
import ./score { Score }

// Without a run of this many turns, the jumps may be the ticks of a monitor that wasn't detected.
const long_run = 20.0

// A timer that pauses and misses still drops the link on this share of its turns, and this many
// times in a long run. A daily job's retries are fewer.
const least_hit_rate = 1.0 / 6.0
const least_hits = 10

// The best account that the gaps lead to, if it's of a timer that restarts. It doesn't start from
// the steady beat, which may be far too long. So a shuffle can be searched in just the same way.
fn account_from_gaps(record: Record) -> Account? {
  found = gaps.likely_beats(record).flat_map(beat => accounts.narrowing(record, beat))
  best = try found.max_by(account => account.merit)
  is_timer = best.hit_rate >= least_hit_rate and best.runs.any(run => run.size >= least_hits)
  has_long_run = best.most_turns >= long_run
  if is_timer and best.runs.size > 1 and has_long_run { best } else { none }
}

// What the record's runs score together, less the cost of their jumps, at any period.
pub fn best_score(record: Record) -> Score {
  account_from_gaps(record).map(best => best.score()) else 0
}

// The same, if their period is within 1% of this one.
pub fn score_at(record: Record, period: F64) -> Score {
  claim result == 0 or result == best_score(record)

  best = account_from_gaps(record) else return 0
  if (best.period - period).abs() <= 0.01 * period { best.score() } else { 0 }
}

// The account that explains the record best, if the steady beat doesn't do as well without a jump.
fn best_account(record: Record, steady: Beat) -> Account? {
  tally = record.tally(steady)
  var found = List<Account>()
  for step in gaps.likely_steps(tally.turns()) {
    if accounts.on_lines(record, steady, tally.hits, step) is some(account) { found.push(account) }
    found += accounts.narrowing(record, steady.every_nth(step, 0))
  }

  if gaps.median_beat(record, steady) is some(beat) { found += accounts.narrowing(record, beat) }
  if account_from_gaps(record) is some(account) { found.push(account) }

  best = try found.max_by(account => account.merit)
  if best.runs.size > 1 and best.merit > F64(tally.contrast.score()) { best } else { none }
}

// The beat of one run, if the timer restarts and `steady` has missed its spacing.
pub fn beat_of_one_run(record: Record, steady: Beat, to_beat: Score) -> Beat? {
  account = try best_account(record, steady)
  (runs, columns, turns) = (account.runs, account.columns, account.most_turns)
  var period = account.period
  if turns < long_run { return none }

  // The steady beat was fitted over a longer time, so it's more exact if the runs agree with it.
  multiple = (period / steady.period).round() * steady.period
  if (multiple - period).abs() <= 3.0 * period_error(runs, period) and multiple > 0.0 {
    period = multiple
  }

  // Its period hasn't missed, if it keeps even the longest run within a window.
  error = (steady.period - period).abs()
  if error * turns < period / F64(columns) / 2.0 { return none }

  beats = runs.map(run => beat_through(run, period, columns))
  best = record.tighten(try beats.max_by(beat => record.score(beat)))

  // The runs may be too little to top `to_beat`. A period that's a bit off is then better than no
  // rhythm, though a fraction isn't.
  is_weak = max(record.score(best), score_at(record, period)) <= to_beat
  if is_weak and error < period / long_run { none } else { best }
}
