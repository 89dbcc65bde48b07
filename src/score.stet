// How tightly dropouts bunch.
//
// A fold cuts time into equal cells and deals them into columns, one turn at a time. A column
// scores well if its cells hold a dropout more often than the other cells do. A cell counts once
// however many dropouts it holds, so one bad afternoon can't fill a column.

// A log-likelihood ratio in hundredths. It's whole, so that what's compared is what's printed.
pub type Score = Int where it >= 0

// Any two moments line up at some period.
pub const min_repeats = 3

// One column against the rest. A partly monitored cell counts in full in `cells`, but only by its
// monitored share in `other_cells`. Both err against the column, so that the edges of the
// monitoring hours can't raise its score, whether dropouts are rare or frequent.
pub data Contrast { hits: Int, cells: Int, other_hits: Int, other_cells: F64 }

// The log-likelihood of the hits, at the rate that suits them best.
fn likelihood(hits: F64, cells: F64) -> F64 {
  if hits <= 0.0 or hits >= cells { return 0.0 }
  rate = hits / cells
  hits * rate.ln() + (cells - hits) * (-rate).log1p()
}

// Positive if the column is hit more often than the rest.
fn Contrast.excess(self) -> F64 { F64(@hits) * @other_cells - F64(@other_hits) * F64(@cells) }

pub fn Contrast.score(self) -> Score {
  claim result == 0 or @hits >= 3

  if @hits < min_repeats or @excess() <= 0.0 { return 0 }
  apart = likelihood(F64(@hits), F64(@cells)) + likelihood(F64(@other_hits), @other_cells)
  pooled = likelihood(F64(@hits + @other_hits), F64(@cells) + @other_cells)
  ((apart - pooled) * 100.0).round().to_int(low: 0) else panic("two rates fit as well as one")
}

// False if the score can't be above `floor`. It rules out most columns without a logarithm, since
// Pearson's chi-square is never below the log-likelihood ratio.
pub inline fn Contrast.may_beat(self, floor: Score) -> Bool {
  hits = F64(@hits + @other_hits)
  cells = F64(@cells) + @other_cells
  excess = @excess()
  100.0 * cells * excess * excess.abs()
    > F64(floor) * F64(@cells) * @other_cells * hits * max(cells - hits, 0.0)
}

// What a line has to add to the score, so that picking it out of `step` others wasn't just luck.
pub fn line_cost(step: Int) -> F64 { 100.0 * (F64(step).ln() + 3.0) }

pub fn text(score: Score) -> Text { "{score / 100}.{(score % 100).zero_pad(2)}" }
