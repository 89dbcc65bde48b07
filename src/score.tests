// By hand, 4 ln 8 + 28 ln (8/7) is 12.057.
expect Contrast { hits: 4, cells: 4, other_hits: 0, other_cells: 28.0 }.score() == 1206
expect Contrast { hits: 2, cells: 2, other_hits: 0, other_cells: 999.0 }.score() == 0
expect Contrast { hits: 5, cells: 10, other_hits: 35, other_cells: 70.0 }.score() == 0
expect Contrast { hits: 5, cells: 10, other_hits: 70, other_cells: 70.0 }.score() == 0
expect Contrast { hits: 5, cells: 5, other_hits: 0, other_cells: 0.0 }.score() == 0
expect text(1206) == "12.06"

test "the quick bound never rules out a better score" (
  hits: u8,
  misses: u8,
  other_hits: u8,
  other_tenths: u16,
) {
  contrast = Contrast {
    hits,
    cells: Int(hits) + misses,
    other_hits,
    other_cells: F64(other_tenths) / 10.0,
  }

  score = contrast.score()
  if score > 0 { expect contrast.may_beat(score - 1) }
}
