// Cuts a record into runs of repeats, and fits one period to them all.
import ./beat { Beat, Hit, Record }
import ./monitoring { Span, Time }

// The repeats from one restart to the next, with the turns counted from anywhere.
pub type Run = List<Hit>

// The last repeat of a chain, which is worth its repeats less what its jumps cost.
data Link { time: Time, cell: Int, worth: Int, before: Int? }

// The runs that have the most repeats at this period and width of window, if each jump costs
// `jump_cost` of them. Windows start every half window, so that no run falls between two.
pub fn find_runs(times: [Time], beat: Beat, jump_cost: Int) -> List<Run> {
  halves = Beat { ..beat, anchor: beat.anchor + beat.window() / 4.0, columns: 2 * beat.columns }
  var links = List<Link>(), latest_in_column = Map<Int, Int>(), best: Int? = none
  for time in times {
    var jump = Link { time, cell: halves.cell(time), worth: 1, before: none }
    if best is some(at) and links[at].worth > jump_cost {
      jump = Link { ..jump, worth: links[at].worth - jump_cost + 1, before: at }
    }

    for cell in [jump.cell, jump.cell + 1] {
      column = cell.floor_mod(halves.columns)
      var link = Link { ..jump, cell }
      if latest_in_column.get(column) is some(at) {
        if links[at].cell == cell { continue }
        stay = Link { time, cell, worth: links[at].worth + 1, before: at }
        if stay.worth >= jump.worth { link = stay }
      }

      if link.worth > (best.map(at => links[at].worth) else 0) { best = links.size }
      latest_in_column[column] = links.size
      links.push(link)
    }
  }

  var chain = List<Link>(), runs = List<Run>()
  while best is some(at) {
    chain.push(links[at])
    best = links[at].before
  }

  chain.reverse()
  for run in chain.chunks_by(link => link.cell.floor_mod(halves.columns)) {
    runs.push(run.map(link => Hit { turn: link.cell.floor_div(halves.columns), time: link.time }))
  }

  runs
}

// The mean turn and the mean time.
fn middle(run: [Hit]) -> (F64, F64) {
  (F64(run.sum(hit => hit.turn)) / F64(run.size), run.sum(hit => F64(hit.time)) / F64(run.size))
}

// The slope of least-squares lines that are parallel, with one for each run. It takes a run with
// two repeats.
pub fn common_period(runs: [Run]) -> F64? {
  var covariance = 0.0, variance = 0.0
  for run in runs {
    (turn, time) = middle(run)
    for hit in run {
      covariance += (F64(hit.turn) - turn) * (F64(hit.time) - time)
      variance += (F64(hit.turn) - turn).powi(2)
    }
  }

  if variance > 0.0 { covariance / variance } else { none }
}

// The standard error of that period.
pub fn period_error(runs: [Run], period: F64) -> F64 {
  var squares = 0.0, variance = 0.0
  for run in runs {
    (turn, time) = middle(run)
    for hit in run {
      squares += (F64(hit.time) - time - (F64(hit.turn) - turn) * period).powi(2)
      variance += (F64(hit.turn) - turn).powi(2)
    }
  }

  (squares / F64(runs.sum(run => run.size)) / variance).sqrt()
}

// The beat of this period that passes through the run's middle, with its first repeat on turn 0.
pub fn beat_through(run: [Hit], period: F64, columns: Int) -> Beat {
  (turn, time) = middle(run)
  Beat { anchor: time - (turn - F64(run[0].turn)) * period, period, columns }
}

// Divides the record among the runs. Each one's *extent* is from its first repeat until the next's.
pub fn extents(record: Record, runs: [Run]) -> List<Span> {
  whole = record.monitoring.extent()
  List.filled_by(runs.size, at => {
    first = if at == 0 { whole.first } else { runs[at][0].time - record.tick / 2 }
    last = runs.get(at + 1).map(next => next[0].time - record.tick / 2 - 1) else whole.last
    Span { first, last }
  })
}
