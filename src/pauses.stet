// A timer that pauses keeps its beat, but only drops the link in *stretches* of turns. If those
// keep to a timetable, such as by day, the repeats also fall on a few lines of a longer period.
import ./beat { Beat, Record }
import ./score { Contrast, Score }

// Fewer lines side by side may be branches with the same timer.
const shortest_stretch = 4

// A timer's stretches fill a quarter of the turns, but misses can hide their ends. A daily job's
// retries fill far fewer.
const least_share = 0.18

// Whether each monitored turn has a repeat.
data Turn { number: Int, is_hit: Bool }

fn turns_of(record: Record, beat: Beat) -> List<Turn> {
  hit = Set.of(record.tally(beat).turns())
  record.monitored_turns(beat).flat_map(((from, to)) => {
    List.filled_by(to - from, at => Turn { number: from + at, is_hit: hit.has(from + at) })
  })
}

fn hit_rate(turns: [Turn]) -> F64 { F64(turns.count(turn => turn.is_hit)) / F64(turns.size) }

// The turns that come `lag` after a repeat, against the others.
fn after_repeats(turns: [Turn], lag: Int) -> Contrast {
  (earlier, later) = (turns[..turns.size - lag], turns[lag..])
  var hits = 0
  for at, turn in earlier { hits += Int(turn.is_hit and later[at].is_hit) }
  cells = earlier.count(turn => turn.is_hit)
  other_hits = later.count(turn => turn.is_hit) - hits
  Contrast { hits, cells, other_hits, other_cells: F64(earlier.size - cells) }
}

// In a stretch, the turn after a repeat is hit nearly as often as the full lines are. A timer that
// restarts may also draw lines side by side, but only one at a time, so that turn is hardly ever
// hit. Misses and the ends of stretches may make it up to this many times rarer.
const follower_shortfall = 3.0

// A line is active if its hit rate is this far along the way from the rest's to the full lines'.
// That's under half, since a stretch may only reach the lines at its ends some of the time.
const active_level = 0.25

// True if the beat's turns only favor these `lines` of `step` times its period because the timer
// pauses. It's taken to be active on any line that's clearly fuller than the rest.
pub fn is_timetable(record: Record, beat: Beat, step: Int, lines: [Int]) -> Bool {
  turns = turns_of(record, beat)
  full = hit_rate(turns.filter(turn => lines.has(turn.number.floor_mod(step))))
  rest = hit_rate(turns.filter(turn => not lines.has(turn.number.floor_mod(step))))

  next = after_repeats(turns, 1)
  if F64(next.hits) < F64(next.cells) * full / follower_shortfall { return false }

  var active = Set<Int>()
  for line, its_turns in turns.group_by(turn => turn.number.floor_mod(step)) {
    if hit_rate(its_turns) > rest + (full - rest) * active_level { active.add(line) }
  }

  var filled = 0
  for stretch in turns.split_where(turn => not active.has(turn.number.floor_mod(step))) {
    if stretch.size >= shortest_stretch { filled += stretch.size }
  }

  F64(filled) >= least_share * F64(turns.size)
}

// Misses that fall at random score above this about one time in 40.
const clear_pattern = 200

// True if a repeat makes another more likely, on the next turn or as far ahead as a week has days.
fn does_pause(turns: [Turn]) -> Bool {
  for lag in 1..min(8, turns.size) {
    if after_repeats(turns, lag).score() > clear_pattern { return true }
  }

  false
}

// How far each dropout is from when it was due, if it only just missed the window of an empty turn.
// Three windows reach the ticks on either side.
fn near_misses(record: Record, beat: Beat, empty: Set<Int>) -> List<F64> {
  wide = Beat { ..beat, columns: max(beat.columns / 3, 2) }
  near = record.tally(wide).hits.filter(hit => empty.has(hit.turn))
  near.map(hit => (F64(hit.time) - beat.due(hit.turn)).abs()).sorted_by(error => error)
}

// An empty turn is taken to be in a stretch if there's a repeat within this many turns of it. That
// reaches over a miss beside it, but hardly into a pause.
const reach = 2

fn empty_turns_in_stretches(hit_turns: [Int]) -> Set<Int> {
  near = hit_turns.flat_map(turn => List.filled_by(2 * reach + 1, at => turn - reach + at))
  Set.of(near).difference(Set.of(hit_turns))
}

// The widening stops before it would be expected to take in more chance dropouts than this.
const most_by_chance = 0.5

// The window that scores best may leave out a few repeats. If the timer pauses, this widens it to
// reach those in its stretches, so long as that doesn't change whether it tops `to_beat`.
pub fn with_every_repeat(record: Record, beat: Beat, to_beat: Score) -> Beat {
  if not does_pause(turns_of(record, beat)) { return beat }
  tally = record.tally(beat)
  empty = empty_turns_in_stretches(tally.turns())

  // How many other dropouts would fall by chance in one more window on each of those turns.
  per_window = F64(empty.size * tally.contrast.other_hits) / tally.contrast.other_cells
  var wide = beat
  for error in near_misses(record, beat, empty) {
    if (2.0 * error - wide.window()) / beat.window() * per_window > most_by_chance { break }
    wide.columns = ((beat.period / (2.0 * error)).ceil() - 1.0).to_int_clamped(2, wide.columns)
  }

  if (record.score(wide) > to_beat) == (record.score(beat) > to_beat) { wide } else { beat }
}
