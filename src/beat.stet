// Fits an exact beat to the times, starting from a trial period that's only roughly right.
import ./folding { Peak }
import ./monitoring { Monitoring, Time }
import ./score { Contrast, Score, min_repeats }

// Unless a turn is too short for this many windows of the resolution.
pub const fewest_columns = 4

// A fitted period may fall a hair short of the true one, by less than this share of the resolution.
const fitting_error = 0.01

// Repeats are due at `anchor + turn * period`, in milliseconds since 1970. Each has a
// window around it, and `columns` such windows would fill a turn.
pub data Beat { anchor: F64, period: F64, columns: Int } where columns > 0

pub fn Beat.of(peak: Peak) -> Beat {
  Beat { anchor: peak.center, period: peak.period, columns: peak.columns }
}

pub fn Beat.window(self) -> F64 { @period / F64(@columns) }

// Counts in windows from the start of turn 0's.
fn Beat.position(self, time: Int) -> F64 { (F64(time) - @anchor) / @window() + 0.5 }

pub fn Beat.cell(self, time: Int) -> Int {
  @position(time).floor().to_int() else panic("a window isn't empty")
}

pub fn Beat.due(self, turn: Int) -> F64 { @anchor + F64(turn) * @period }

// The beat that keeps one turn in every `step`, starting from `turn`.
pub fn Beat.every_nth(self, step: Int, turn: Int) -> Beat {
  Beat { anchor: @due(turn), period: @period * F64(step), columns: @columns * step }
}

// How many windows' worth of time lies between turn 0's and this time.
fn Beat.windows_before(self, time: Int) -> F64 {
  turns = @position(time) / F64(@columns)
  turns.floor() + min((turns - turns.floor()) * F64(@columns), 1.0)
}

// A turn that has a dropout in its window, and the first such dropout.
pub data Hit { turn: Int, time: Time }

// How a beat fares. The hits are in order.
pub type Tally { pub readonly contrast: Contrast, pub readonly hits: List<Hit> }
  claim @contrast.hits == @hits.size and are_separate(@hits)

// True if the turns rise, and no two share a dropout.
pub spec fn are_separate(hits: [Hit]) -> Bool {
  every i in 0..hits.size, j in 0..hits.size {
    if i < j { hits[i].turn < hits[j].turn and hits[i].time != hits[j].time }
  }
}

// True if the time is in the window of that turn.
pub spec fn Beat.is_in_window(self, turn: Int, time: Time) -> Bool {
  @position(time).floor().to_int() is some(cell) and cell == turn * @columns
}

pub fn Tally.turns(self) -> List<Int> { @hits.map(hit => hit.turn) }

// The times are sorted and monitored. No window is tightened below `resolution`, which is what they
// are good to. If they've been moved onto a monitor's ticks, those are `tick` apart, and the spans
// reach half of that beyond their first and last. Otherwise `tick` is 1, whatever the resolution.
pub data Record { times: [Time], monitoring: read Monitoring, resolution: Int, tick: Int = 1 }

// The turns whose windows were monitored at all, as ranges from a first turn to just past a last.
pub fn Record.monitored_turns(self, beat: Beat) -> List<(Int, Int)> {
  var ranges = List<(Int, Int)>()
  for span in @monitoring.spans {
    var from = beat.cell(span.first + @tick / 2).ceil_div(beat.columns)
    if ranges.last() is some((_, counted)) { from = max(from, counted) }
    to = beat.cell(span.last - (@tick - 1) / 2).floor_div(beat.columns) + 1
    if from < to { ranges.push((from, to)) }
  }

  ranges
}

pub fn Record.tally(self, beat: Beat) -> Tally {
  claim every hit in result.hits {
    @times.has(hit.time) and beat.is_in_window(hit.turn, hit.time)
  }

  var hits = List<Hit>(), other_hits = 0, previous = Int.min_value()
  for time in @times {
    invariant are_separate(hits)
    invariant every hit in hits { hit.turn * beat.columns <= previous }
    invariant every hit in hits {
      @times.has(hit.time) and beat.is_in_window(hit.turn, hit.time)
    }

    cell = beat.cell(time)
    if cell <= previous { continue }
    previous = cell
    if cell % beat.columns == 0 {
      hits.push(Hit { turn: cell / beat.columns, time })
    } else {
      other_hits += 1
    }
  }

  var other_cells = F64(@monitoring.total) / beat.window()
  for span in @monitoring.spans {
    other_cells -= beat.windows_before(span.last + 1)
    other_cells += beat.windows_before(span.first)
  }

  contrast = Contrast {
    hits: hits.size,
    cells: @monitored_turns(beat).sum(((from, to)) => to - from),
    other_hits,
    other_cells,
  }

  Tally { contrast, hits }
}

pub fn Record.score(self, beat: Beat) -> Score { @tally(beat).contrast.score() }

// The most columns that a period can have, since no window is narrower than the resolution.
pub fn Record.most_columns_in(self, period: F64) -> Int {
  (period / F64(@resolution) + fitting_error).floor().to_int() else panic("a period is finite")
}

// The same beat, with the width of window that scores best.
pub fn Record.tighten(self, beat: Beat) -> Beat {
  most = @most_columns_in(beat.period)
  var choices: List<Beat> = [Beat { ..beat, columns: most.clamp(2, fewest_columns) }]
  loop {
    columns = choices[choices.size - 1].columns
    narrower = Beat { ..beat, columns: columns + max(columns / 4, 1) }
    if narrower.columns > most { break }
    choices.push(narrower)
  }

  choices.max_by(choice => @score(choice)) else panic("there's a choice")
}

// A least-squares line through the time that's nearest each repeat. It looks beyond the window, or
// a period that's a little off would never see the repeats that have drifted out. But it stops
// short of the next tick, whose dropouts would pull at the line wherever a repeat is missing.
pub fn Record.refit(self, beat: Beat) -> Beat {
  var errors = Map<Int, F64>()
  for time in @times {
    since = F64(time) - beat.anchor
    turn = (since / beat.period).round().to_int() else panic("a period isn't zero")
    error = since - F64(turn) * beat.period
    if error.abs() > beat.window() - F64(@tick / 3) { continue }
    edit nearest = errors.get_or_insert(turn, error)
    if error.abs() < nearest.abs() { nearest = error }
  }

  if errors.size < min_repeats { return beat }
  mean_turn = F64(errors.keys().sum()) / F64(errors.size)
  var total = 0.0, covariance = 0.0, variance = 0.0
  for turn, error in errors {
    total += error
    covariance += (F64(turn) - mean_turn) * error
    variance += (F64(turn) - mean_turn).powi(2)
  }

  slope = covariance / variance
  anchor = beat.anchor + total / F64(errors.size) - slope * mean_turn
  Beat { ..beat, anchor, period: beat.period + slope }
}

const polishing_rounds = 6

pub fn Record.polish(self, rough: Beat) -> Beat {
  var beat = rough
  for _ in 0..polishing_rounds {
    better = @tighten(@refit(beat))
    if @score(better) == 0 { break }
    beat = better
  }

  beat
}
