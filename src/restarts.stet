// A timer that restarts keeps its spacing within each *run* of repeats, and jumps between runs. No
// one beat passes through them all, but a fraction of the period may, or a period that's a bit off.
//
// A restart is decided in three steps, each of which is done once for a fit:
// 1. `account_from_gaps` looks for runs with no beat to go on. A shuffle can be searched in just
//    the same way, so this is the only account whose score a rhythm may take.
// 2. `best_account` weighs that one, and those that the steady beat leads to, against that beat.
// 3. `beat_of_one_run` puts a run's beat in the steady one's place, if the spacing was missed.
import ./accounts { Account }
import ./beat { Beat, Record }
import ./gaps
import ./runs { beat_through, period_error }
import ./score { Score }

// Without a run of this many turns, the jumps may be the ticks of a monitor that wasn't detected.
const long_run = 20.0

// The account with the most merit, if it has a jump and a long run.
fn best_if_it_restarts(candidates: [Account]) -> Account? {
  best = try candidates.max_by(account => account.merit)
  if best.runs.size > 1 and best.most_turns >= long_run { best } else { none }
}

// A timer that pauses and misses still drops the link on this share of its turns, and this many
// times in a long run. A daily job's retries are fewer.
const least_hit_rate = 1.0 / 6.0
const least_hits = 10

fn is_timer(account: Account) -> Bool {
  account.hit_rate >= least_hit_rate and account.runs.any(run => run.size >= least_hits)
}

// It doesn't start from the steady beat, which may be far too long.
pub fn account_from_gaps(record: Record) -> Account? {
  candidates = gaps.likely_beats(record).flat_map(beat => accounts.narrowing(record, beat))
  best = try best_if_it_restarts(candidates)
  if is_timer(best) { best } else { none }
}

// What the runs from the gaps score together, less the cost of their jumps.
fn score_of(from_gaps: Account?) -> Score { from_gaps?.score() else 0 }

// That score for a record, at any period.
pub fn best_score(record: Record) -> Score { score_of(account_from_gaps(record)) }

// Runs only lend their score to a period that's within this share of their own.
const period_tolerance = 0.01

pub fn score_at(from_gaps: Account?, period: F64) -> Score {
  claim result == 0 or result == score_of(from_gaps)

  account = from_gaps else return 0
  if (account.period - period).abs() <= period_tolerance * period { account.score() } else { 0 }
}

// The account that explains the record best, if the steady beat doesn't do as well without a jump.
fn best_account(record: Record, steady: Beat, from_gaps: Account?) -> Account? {
  tally = record.tally(steady)
  var candidates = List<Account>()
  for step in gaps.likely_steps(tally.turns()) {
    if accounts.on_lines(record, steady, tally.hits, step) is some(lines) { candidates.push(lines) }
    candidates += accounts.narrowing(record, steady.every_nth(step, 0))
  }

  if gaps.median_beat(record, steady) is some(beat) {
    candidates += accounts.narrowing(record, beat)
  }

  if from_gaps is some(account) { candidates.push(account) }

  best = try best_if_it_restarts(candidates)
  if best.merit > F64(tally.contrast.score()) { best } else { none }
}

// The runs agree with a period that's within this many standard errors of their own.
const standard_errors = 3.0

// The steady beat was fitted over a longer time than any run, so its period or a multiple is more
// exact than theirs, if they agree with it.
fn exact_period(account: Account, steady: Beat) -> F64 {
  multiple = (account.period / steady.period).round() * steady.period
  margin = standard_errors * period_error(account.runs, account.period)
  if multiple > 0.0 and (multiple - account.period).abs() <= margin {
    multiple
  } else {
    account.period
  }
}

// True if the steady beat's period would keep even the longest run within a window.
fn keeps_spacing(steady: Beat, account: Account, period: F64) -> Bool {
  drift = (steady.period - period).abs() * account.most_turns
  drift < period / F64(account.columns) / 2.0
}

// The beat of the run that scores best on the whole record, whose repeats will be red.
fn best_run(record: Record, account: Account, period: F64) -> Beat {
  beats = account.runs.map(run => beat_through(run, period, account.columns))
  record.tighten(beats.max_by(beat => record.score(beat)) else panic("an account has runs"))
}

// A period that's within one part in this many is only a bit off, and isn't a fraction.
const near_parts = 20.0

fn is_near(steady: Beat, period: F64) -> Bool {
  (steady.period - period).abs() < period / near_parts
}

// The beat of one run, if the timer restarts and `steady` has missed its spacing.
pub fn beat_of_one_run(record: Record, steady: Beat, from_gaps: Account?, to_beat: Score) -> Beat? {
  account = try best_account(record, steady, from_gaps)
  period = exact_period(account, steady)
  if keeps_spacing(steady, account, period) { return none }
  beat = best_run(record, account, period)

  // The runs may be too little to top `to_beat`. A period that's a bit off is then better than no
  // rhythm, though a fraction isn't.
  is_weak = max(record.score(beat), score_at(from_gaps, period)) <= to_beat
  if is_weak and is_near(steady, period) { none } else { beat }
}
