// Dropouts that line up at one period also line up at its half, and in two lines at its double.
// This module picks the true spacing among those, even if it lies outside the searched range.
import ./accounts { Account }
import ./beat { Beat, Hit, Record, fewest_columns }
import ./pauses
import ./restarts
import ./score { Contrast, Score, line_cost, min_repeats }

// Periods below twice the resolution, or clearly below `shortest`, aren't tried.
fn is_too_short(record: Record, period: F64, shortest: Int) -> Bool {
  record.most_columns_in(period) < 2 or period < 0.99 * F64(shortest)
}

fn fraction(record: Record, beat: Beat, parts: Int) -> Beat {
  period = beat.period / F64(parts)

  // The beat's own repeats may all be logged early or late in their ticks, unlike the others.
  columns = max(beat.columns / parts, min(record.most_columns_in(period), fewest_columns))
  record.refit(Beat { ..beat, period, columns })
}

// A timer of 1/n of the period draws n lines at that period. If those far outnumber the dropouts,
// none is full enough to have won the search. The spare ones may fall where nobody was monitoring.
const spare_lines = 1000

fn most_parts(record: Record, beat: Beat) -> Int {
  min(beat.columns, record.times.size + spare_lines)
}

// The fraction of the period that scores best, which is the whole unless repeats also fall between
// the beats.
fn best_fraction(record: Record, beat: Beat, shortest: Int) -> Beat {
  claim record.score(result) >= record.score(beat)
  claim every parts in 2..=most_parts(record, beat) {
    if every fewer in 2..=parts { not is_too_short(record, beat.period / F64(fewer), shortest) } {
      record.score(result) >= record.score(fraction(record, beat, parts))
    }
  }

  var best = beat, to_beat = record.score(beat)
  for parts in 2..most_parts(record, beat) + 1 {
    invariant to_beat == record.score(best) and to_beat >= record.score(beat)

    if is_too_short(record, beat.period / F64(parts), shortest) { break }
    choice = fraction(record, beat, parts)
    score = record.score(choice)
    if score > to_beat { (best, to_beat) = (choice, score) }
  }

  best
}

// Wound at `step` times the period, the turns with the same remainder form one line.
data Line { remainder: Int, hits: Int }

// The lines that have enough hits to count, fullest first.
fn lines_of(hit_turns: [Int], step: Int) -> List<Line> {
  var hits = Map<Int, Int>()
  for turn in hit_turns { hits.increment(turn.floor_mod(step)) }
  lines = hits.map((remainder, count) => Line { remainder, hits: count })
  lines.filter(line => line.hits >= min_repeats).sorted_by(line => -line.hits)
}

// Branches with the same timer each draw a line, and a short period may pass through several.
const most_lines = 16

// The shortest spacing at which the first of these lines is part of a timer's timetable, if there
// is one. That may be a multiple of the period, as when a job on weekdays has retries.
fn timer_that_pauses(record: Record, beat: Beat, step: Int, remainders: [Int]) -> Beat? {
  offsets = remainders.map(remainder => (remainder - remainders[0]).floor_mod(step))
  for apart in 1..step {
    if step % apart != 0 { continue }
    own = beat.every_nth(apart, remainders[0])
    lines = offsets.filter(offset => offset % apart == 0).map(offset => offset / apart)
    if lines.size > 1 and pauses.is_timetable(record, own, step / apart, lines) { return own }
  }

  none
}

// The multiple of the period whose few lines explain the dropouts best, if that's clearly better
// than every turn does. A chance dropout on one of the other turns doesn't stop it. But if those
// lines only show when a timer pauses, it's that timer's spacing.
fn best_multiple(record: Record, beat: Beat) -> Beat {
  tally = record.tally(beat)
  turns = tally.turns()
  [first, .., last] = turns else return beat
  monitored = record.monitored_turns(beat)
  whole = tally.contrast
  var best_step = 1, best_lines: List<Int> = [0], to_beat = F64(whole.score())

  // Past this step, the lines would be too few or too short to hold half of the hits.
  for step in 2..=min((last - first) / 2, 2 * most_lines * (last - first) / whole.hits) {
    lines = lines_of(turns, step)
    var hits = 0, cells = 0
    for index, line in lines.first_items(most_lines) {
      hits += line.hits
      for (from, to) in monitored {
        cells += (to - line.remainder).ceil_div(step) - (from - line.remainder).ceil_div(step)
      }

      other_hits = whole.other_hits + whole.hits - hits
      other_cells = whole.other_cells + F64(whole.cells - cells)
      merit = F64(Contrast { hits, cells, other_hits, other_cells }.score())
        - F64(index + 1) * line_cost(step)
      if merit > to_beat {
        (best_step, to_beat) = (step, merit)
        best_lines = lines[..index + 1].map(chosen => chosen.remainder)
      }
    }
  }

  timer_that_pauses(record, beat, best_step, best_lines)
    else beat.every_nth(best_step, best_lines[0])
}

spec fn is_common_step(turns: [Int], step: Int) -> Bool {
  every turn in turns { (turn - turns[0]) % step == 0 }
}

// The longest step that leads from the first turn to each of the others, or 0 if they're all one.
fn longest_step(turns: [Int]) -> Int {
  claim result >= 0 and (result == 0) == every turn in turns { turn == turns[0] }
  claim if result > 0 { is_common_step(turns, result) }
  claim every step: Int {
    if step > 0 and is_common_step(turns, step) { result % step == 0 }
  }

  var longest = 0
  for turn in turns { longest = longest.gcd(turn - turns[0]) }
  longest
}

// True if no multiple of the period would pass through all of these hits.
pub spec fn fit_no_multiple(hits: [Hit]) -> Bool {
  hits.size < 2 or every step: Int {
    if step > 1 {
      any hit in hits { (hit.turn - hits[0].turn) % step != 0 }
    }
  }
}

// If the hits only ever fall on every nth turn, the longer period explains the very same dropouts.
// That's the spacing that was seen, even if the turns between were never monitored.
fn skip_empty_turns(record: Record, beat: Beat) -> Beat {
  claim fit_no_multiple(record.tally(result).hits)

  // It only goes around again if rounding moves a hit across the edge of a window.
  var spaced = beat
  loop {
    turns = record.tally(spaced).turns()
    step = longest_step(turns)
    if step <= 1 { return spaced }
    spaced = spaced.every_nth(step, turns[0])
  }
}

// Fractions come first, so that the multiples are judged on every repeat that there is. `to_beat`
// is the best score of a shuffle, and `from_gaps` has any runs that the record's gaps lead to.
pub fn true_spacing(
  record: Record,
  beat: Beat,
  from_gaps: Account?,
  shortest: Int,
  to_beat: Score,
) -> Beat {
  claim fit_no_multiple(record.tally(result).hits)

  finest = record.polish(best_fraction(record, beat, shortest))
  spaced = skip_empty_turns(record, record.polish(best_multiple(record, finest)))

  // Polishing may narrow the window, and lose the only hits that ruled out a multiple.
  steady = skip_empty_turns(record, record.polish(spaced))
  own = restarts.beat_of_one_run(record, steady, from_gaps, to_beat) else steady
  skip_empty_turns(record, pauses.with_every_repeat(record, own, to_beat))
}
