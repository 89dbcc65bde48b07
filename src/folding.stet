// Folds times over the trial periods, and scores each fold.
//
// A *grid* cuts the record into a whole number of cells. Dealing those into 4, 8, 16, 32 or 64
// columns tries five periods for the price of one pass. The next grid has one more cell, so no
// rhythm drifts by more than half a cell from the nearest trial. A period of under four ticks is
// also tried with 2 columns, since its repeats are spread over more than a quarter of a turn.
import parallel
import ./monitoring { Monitoring, Time }
import ./score { Contrast, Score }

const column_counts: [Int; 6] = [2, 4, 8, 16, 32, 64]
const most_columns = 64

// The work grows with the square of the number of columns. So once grids have this many cells, they
// only go on until the shortest period has had 8 columns.
const cheap_cells = 30_000

// The number of points on a curve, which are evenly spaced in the period's logarithm.
pub const curve_points = 1500

// The periods to try, in milliseconds.
pub data Range { shortest: Int, longest: Int } where 1000 <= shortest <= longest

// Where a period falls on a logarithmic scale, from 0 at the shortest to 1 at the longest.
pub fn Range.position(self, period: F64) -> F64 {
  if @shortest == @longest { return 0.5 }
  (period / F64(@shortest)).ln() / (F64(@longest) / F64(@shortest)).ln()
}

// The best column of a fold. `center` is the time of its middle in the first turn.
pub data Peak { score: Score, period: F64, columns: Int, center: F64 }

// Has a value for each column of each fold. Those of the fold with n columns are at n..2n.
type Columns<T> = [T; 128]

// Works out each fold's columns from those of the fold that has twice as many.
inline fn halve<T: Copy + Owned>(edit values: Columns<T>, add: fn(T, T) -> T) {
  for c in 0..32 { values[32 + c] = add(values[64 + c], values[96 + c]) }
  for c in 0..16 { values[16 + c] = add(values[32 + c], values[48 + c]) }
  for c in 0..8 { values[8 + c] = add(values[16 + c], values[24 + c]) }
  for c in 0..4 { values[4 + c] = add(values[8 + c], values[12 + c]) }
  for c in 0..2 { values[2 + c] = add(values[4 + c], values[6 + c]) }
}

fn slot_of(cell: Int) -> Int { most_columns + (cell & (most_columns - 1)) }

// Each grid is tried again with a `shift` of half a cell, for a bunch that lies across an edge.
data Grid { start: Time, cells_per_ms: F64, shift: F64 }

fn Grid.position(self, time: Int) -> F64 { F64(time - @start) * @cells_per_ms + @shift }
fn Grid.cell(self, time: Time) -> Int { @position(time).to_int_clamped(0) }

// How many cells of each column hold one of the sorted times.
fn Grid.hits(self, times: [Time]) -> Columns<Int> {
  var hits = [0; 128], previous = -1
  for time in times {
    cell = @cell(time)
    hits[slot_of(cell)] += Int(cell != previous)
    previous = cell
  }

  halve(edit hits, (a, b) => a + b)
  hits
}

// For each column, how many of its cells were monitored at all, and how many cells' worth of time
// was monitored in the other columns.
data Exposure { cells: Columns<Int>, other_cells: Columns<F64> }

fn Grid.exposure(self, monitoring: Monitoring) -> Exposure {
  var cells = [0; 128], shares = [0.0; 128], whole_turns = 0, previous = -1
  for span in monitoring.spans {
    (first, last) = (@cell(span.first), @cell(span.last))
    count = last - first + 1
    whole_turns += count / most_columns
    for cell in first..first + count % most_columns {
      cells[slot_of(cell)] += 1
      shares[slot_of(cell)] += 1.0
    }

    // Take back the ends that the span doesn't reach, and a cell that the last span counted.
    shares[slot_of(first)] -= @position(span.first) - F64(first)
    shares[slot_of(last)] -= F64(last + 1) - @position(span.last + 1)
    if first == previous { cells[slot_of(first)] -= 1 }
    previous = last
  }

  for slot in most_columns..2 * most_columns {
    cells[slot] += whole_turns
    shares[slot] += F64(whole_turns)
  }

  halve(edit cells, (a, b) => a + b)
  halve(edit shares, (a, b) => a + b)
  total = F64(monitoring.total) * @cells_per_ms
  var other_cells = [total; 128]
  for slot, share in shares { other_cells[slot] -= share }
  Exposure { cells, other_cells }
}

// The best column of one fold and its score, if that's above `floor`.
fn Exposure.best_column(self, hits: Columns<Int>, columns: Int, floor: Score) -> (Int, Score)? {
  all_hits = hits[4..8].sum()
  var best: (Int, Score)? = none, to_beat = floor
  for slot in columns..2 * columns {
    contrast = Contrast {
      hits: hits[slot],
      cells: @cells[slot],
      other_hits: all_hits - hits[slot],
      other_cells: @other_cells[slot],
    }

    if contrast.may_beat(to_beat) and contrast.score() > to_beat {
      to_beat = contrast.score()
      best = (slot - columns, to_beat)
    }
  }

  best
}

// `resolution` is the length of a tick.
pub data Search { monitoring: read Monitoring, range: Range, resolution: Int = 1 }

fn Search.length(self) -> Int { @monitoring.extent().length() }

fn Search.grid_count(self) -> Int {
  cells_for_8 = (8 * @length()).ceil_div(@range.shortest)
  max(cells_for_8, min(8 * cells_for_8, cheap_cells))
}

// Laying a span on a grid takes about as long as folding this many times.
const steps_per_span = 16

// Roughly how many steps it takes to fold the records over every trial period.
pub fn Search.work(self, records: Size, times: Size) -> F64 {
  per_grid = records * (times + 4 * most_columns) + steps_per_span * @monitoring.spans.size
  2.0 * F64(@grid_count()) * F64(per_grid)
}

// Visits both grids that have this many cells, with the column counts that put their periods in
// the range. That's rounded outward, so that even the narrowest range has a trial.
fn Search.each_grid(self, cells: Int, visit: fn(Grid, Exposure, [Int])) {
  length = @length()
  in_range = column_counts.filter(columns => {
    if columns == 2 and length >= 2 * @resolution * cells { return false }
    columns * length / @range.longest <= cells <= (columns * length).ceil_div(@range.shortest)
  })

  if in_range.is_empty() { return }
  for shift in [0.0, 0.5] {
    grid = Grid { start: @monitoring.extent().first, cells_per_ms: F64(cells) / F64(length), shift }
    visit(grid, grid.exposure(@monitoring), in_range)
  }
}

const parts = 32

fn score_of(peak: Peak?) -> Score { peak?.score else 0 }

// The best fold of the sorted, monitored times at each point of the range, if any scored there.
pub fn Search.curve(self, times: [Time]) -> List<Peak?> {
  parallel.fold(
    @grid_count(),
    parts,
    List<Peak?>.filled(curve_points, none),
    (edit curve, index) => @each_grid(index + 1, (grid, exposure, in_range) => {
      hits = grid.hits(times)
      for columns in in_range {
        period = F64(columns) / grid.cells_per_ms
        point = (@range.position(period) * F64(curve_points)).to_int_clamped(0, curve_points - 1)
        if exposure.best_column(hits, columns, score_of(curve[point])) is some((column, score)) {
          center = F64(grid.start) + (F64(column) + 0.5 - grid.shift) / grid.cells_per_ms
          curve[point] = Peak { score, period, columns, center }
        }
      }
    }),
    (edit curve, take part) => {
      for point, peak in part {
        if score_of(peak) > score_of(curve[point]) { curve[point] = peak }
      }
    },
  )
}

// The top of each record's curve. This is far quicker than working out the curves.
pub fn Search.best_scores(self, records: [List<Time>]) -> List<Score> {
  claim result.size == records.size

  parallel.fold(
    @grid_count(),
    parts,
    List<Score>.filled(records.size, 0),
    (edit best, index) => @each_grid(index + 1, (grid, exposure, in_range) => {
      for at, times in records {
        hits = grid.hits(times)
        for columns in in_range {
          if exposure.best_column(hits, columns, best[at]) is some((_, score)) { best[at] = score }
        }
      }
    }),
    (edit best, take part) => {
      for at, score in part { best[at] = max(best[at], score) }
    },
  )
}
