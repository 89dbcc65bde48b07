// A timer that restarts keeps its spacing within each *run* of repeats, and jumps between runs. No
// one beat passes through them all, but a fraction of the period may, or a period that's a bit off.
import ./beat { Beat, Hit, Record }
import ./gaps
import ./monitoring { Monitoring, Span, Time }
import ./score { Contrast, Score, line_cost, min_repeats }

// Without a run of this many turns, the jumps may be the ticks of a monitor that wasn't detected.
const long_run = 20.0

// The repeats from one restart to the next, with the turns counted from anywhere.
type Run = List<Hit>

// The last repeat of a chain, which is worth its repeats less what its jumps cost.
data Link { time: Time, cell: Int, worth: Int, before: Int? }

// The runs that have the most repeats at this period and width of window, if each jump costs
// `jump_cost` of them. Windows start every half window, so that no run falls between two.
fn find_runs(times: [Time], beat: Beat, jump_cost: Int) -> List<Run> {
  halves = Beat { ..beat, anchor: beat.anchor + beat.window() / 4.0, columns: 2 * beat.columns }
  var links = List<Link>(), latest_in_column = Map<Int, Int>(), best: Int? = none
  for time in times {
    var jump = Link { time, cell: halves.cell(time), worth: 1, before: none }
    if best is some(at) and links[at].worth > jump_cost {
      jump = Link { ..jump, worth: links[at].worth - jump_cost + 1, before: at }
    }

    for cell in [jump.cell, jump.cell + 1] {
      column = cell.floor_mod(halves.columns)
      var link = Link { ..jump, cell }
      if latest_in_column.get(column) is some(at) {
        if links[at].cell == cell { continue }
        stay = Link { time, cell, worth: links[at].worth + 1, before: at }
        if stay.worth >= jump.worth { link = stay }
      }

      if link.worth > (best.map(at => links[at].worth) else 0) { best = links.size }
      latest_in_column[column] = links.size
      links.push(link)
    }
  }

  var chain = List<Link>(), runs = List<Run>()
  while best is some(at) {
    chain.push(links[at])
    best = links[at].before
  }

  chain.reverse()
  for run in chain.chunks_by(link => link.cell.floor_mod(halves.columns)) {
    runs.push(run.map(link => Hit { turn: link.cell.floor_div(halves.columns), time: link.time }))
  }

  runs
}

// The mean turn and the mean time.
fn middle(run: [Hit]) -> (F64, F64) {
  (F64(run.sum(hit => hit.turn)) / F64(run.size), run.sum(hit => F64(hit.time)) / F64(run.size))
}

// The slope of least-squares lines that are parallel, with one for each run.
fn common_period(runs: [Run]) -> F64? {
  var covariance = 0.0, variance = 0.0
  for run in runs {
    (turn, time) = middle(run)
    for hit in run {
      covariance += (F64(hit.turn) - turn) * (F64(hit.time) - time)
      variance += (F64(hit.turn) - turn).powi(2)
    }
  }

  if variance > 0.0 { covariance / variance } else { none }
}

// The standard error of that period.
fn period_error(runs: [Run], period: F64) -> F64 {
  var squares = 0.0, variance = 0.0
  for run in runs {
    (turn, time) = middle(run)
    for hit in run {
      squares += (F64(hit.time) - time - (F64(hit.turn) - turn) * period).powi(2)
      variance += (F64(hit.turn) - turn).powi(2)
    }
  }

  (squares / F64(runs.sum(run => run.size)) / variance).sqrt()
}

// When the run's first repeat was due, by a beat of this period that passes through its middle.
fn anchor_through(run: [Hit], period: F64) -> F64 {
  (turn, time) = middle(run)
  time - (turn - F64(run[0].turn)) * period
}

// Gives each run a stretch of the record, from its first repeat until the next run's.
fn stretches(record: Record, runs: [Run]) -> List<Span> {
  extent = record.monitoring.extent()
  List.filled_by(runs.size, at => {
    first = if at == 0 { extent.first } else { runs[at][0].time - record.tick / 2 }
    last = runs.get(at + 1).map(next => next[0].time - record.tick / 2 - 1) else extent.last
    Span { first, last }
  })
}

// How the beat fares in that stretch alone.
fn contrast_in(record: Record, stretch: Span, beat: Beat) -> Contrast {
  (first, last) = (stretch.first, stretch.last)
  (spans, times) = (record.monitoring.spans, record.times)
  touched =
    spans[spans.partition_point(s => s.last < first)..spans.partition_point(s => s.first <= last)]
  clipped = touched.map(s => Span { first: max(s.first, first), last: min(s.last, last) })
  monitoring = Monitoring.of(clipped) else panic("a run was monitored")
  inside = times[times.partition_point(t => t < first)..times.partition_point(t => t <= last)]
  Record { ..record, times: inside, monitoring }.tally(beat).contrast
}

// One way to explain the record. Its merit can be compared with the score of a single beat.
data Account { runs: List<Run>, columns: Int, hit_rate: F64, merit: F64 }

// Each run's beat pays for being picked out of `phases` others, and each jump for when it falls. Or
// else a timer that only misses often would be cut wherever luck left every other turn empty.
fn Account.new(
  record: Record,
  take runs: List<Run>,
  beat: Beat,
  phases: Int,
  anchor_of: fn([Hit]) -> F64,
) -> Account {
  var parts = List<Contrast>(), cost = 0.0
  for at, stretch in stretches(record, runs) {
    parts.push(contrast_in(record, stretch, Beat { ..beat, anchor: anchor_of(runs[at]) }))
    cost += line_cost(phases)
    if at > 0 { cost += 100.0 * F64(runs[at].size).ln() }
  }

  whole = Contrast {
    hits: parts.sum(part => part.hits),
    cells: parts.sum(part => part.cells),
    other_hits: parts.sum(part => part.other_hits),
    other_cells: parts.sum(part => part.other_cells),
  }

  hit_rate = F64(whole.hits) / F64(whole.cells)
  Account { runs, columns: beat.columns, hit_rate, merit: F64(whole.score()) - cost }
}

// For jumps by whole turns of the steady beat, which leave each run on a line of its multiple. All
// the hits are on one such line or another, so it takes few of them to show a jump.
fn account_on_lines(record: Record, steady: Beat, hits: [Hit], step: Int) -> Account {
  multiple = steady.every_nth(step, 0)
  runs = find_runs(hits.map(hit => hit.time), multiple, 1)
  Account(record, runs, multiple, step, run => {
    turn = (anchor_through(run, multiple.period) - steady.anchor) / steady.period
    steady.anchor + turn.round() * steady.period
  })
}

// For other jumps, which widen the window of a single beat and bend its period. Each account gives
// the next a truer period, so the window can be narrowed step by step.
fn narrowing_accounts(record: Record, rough: Beat) -> List<Account> {
  var beat = rough, accounts = List<Account>()
  loop {
    runs = find_runs(record.times, beat, min_repeats)
    beat.period = common_period(runs) else return accounts
    account = Account(record, runs, beat, beat.columns, run => anchor_through(run, beat.period))
    is_better = accounts.all(other => account.merit > other.merit)
    accounts.push(account)

    most = record.ticks_in(beat.period)
    if beat.columns < most {
      beat.columns = min(beat.columns + max(beat.columns / 2, 1), most)
    } else if not is_better {
      return accounts
    }
  }
}

// The turns from one restart to the next, in the run that has the most.
fn most_turns(record: Record, runs: [Run], period: F64) -> F64 {
  longest =
    stretches(record, runs).map(stretch => stretch.length()).max() else panic("there are runs")
  (F64(longest) / period).round() + 1.0
}

// A timer that pauses and misses still drops the link on this share of its turns, and this many
// times in a long run. A daily job's retries are fewer.
const least_hit_rate = 1.0 / 6.0
const least_hits = 10

// The best account that the gaps lead to, if it's of a timer that restarts. It doesn't start from
// the steady beat, which may be far too long. So a shuffle can be searched in just the same way.
fn account_from_gaps(record: Record) -> Account? {
  accounts = gaps.likely_beats(record).flat_map(beat => narrowing_accounts(record, beat))
  best = try accounts.max_by(account => account.merit)
  is_timer = best.hit_rate >= least_hit_rate and best.runs.any(run => run.size >= least_hits)
  has_long_run = most_turns(record, best.runs, try common_period(best.runs)) >= long_run
  if is_timer and best.runs.size > 1 and has_long_run { best } else { none }
}

fn Account.score(self) -> Score { @merit.round().to_int_clamped(0) }

// What the record's runs score together, less the cost of their jumps, at any period.
pub fn best_score(record: Record) -> Score {
  account_from_gaps(record).map(best => best.score()) else 0
}

// The same, if their period is within 1% of this one.
pub fn score_at(record: Record, period: F64) -> Score {
  claim result == 0 or result == best_score(record)

  best = account_from_gaps(record) else return 0
  own = common_period(best.runs) else return 0
  if (own - period).abs() <= 0.01 * period { best.score() } else { 0 }
}

// The account that explains the record best, if the steady beat doesn't do as well without a jump.
fn best_account(record: Record, steady: Beat) -> Account? {
  tally = record.tally(steady)
  var accounts = List<Account>()
  for step in gaps.likely_steps(tally.turns()) {
    accounts.push(account_on_lines(record, steady, tally.hits, step))
    accounts += narrowing_accounts(record, steady.every_nth(step, 0))
  }

  if gaps.median_beat(record, steady) is some(beat) { accounts += narrowing_accounts(record, beat) }
  if account_from_gaps(record) is some(account) { accounts.push(account) }

  best = try accounts.max_by(account => account.merit)
  if best.runs.size > 1 and best.merit > F64(tally.contrast.score()) { best } else { none }
}

// The beat of one run, if the timer restarts and `steady` has missed its spacing.
pub fn beat_of_one_run(record: Record, steady: Beat, to_beat: Score) -> Beat? {
  Account { runs, columns, .. } = try best_account(record, steady)
  var period = try common_period(runs)
  turns = most_turns(record, runs, period)
  if turns < long_run { return none }

  // The steady beat was fitted over a longer time, so it's more exact if the runs agree with it.
  multiple = (period / steady.period).round() * steady.period
  if (multiple - period).abs() <= 3.0 * period_error(runs, period) and multiple > 0.0 {
    period = multiple
  }

  // Its period hasn't missed, if it keeps even the longest run within a window.
  error = (steady.period - period).abs()
  if error * turns < period / F64(columns) / 2.0 { return none }

  beats = runs.map(run => Beat { anchor: anchor_through(run, period), period, columns })
  best = record.tighten(try beats.max_by(beat => record.score(beat)))

  // The runs may be too little to top `to_beat`. A period that's a bit off is then better than no
  // rhythm, though a fraction isn't.
  is_weak = max(record.score(best), score_at(record, period)) <= to_beat
  if is_weak and error < period / long_run { none } else { best }
}
