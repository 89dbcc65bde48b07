// How high luck reaches in a log of many branches.
//
// Each branch is shuffled afresh, and the luckiest of all those shuffles sets the bar. With n
// shuffles each, the records of random branches then top it in at most one log in n, even if they
// share their dropouts. The shuffles that they got alone wouldn't do for this. Those all come from
// one seed, so branches that are alike get the same ones.
import ./score { Score }

// What a branch's shuffles usually score. One whose bursts barely fit scores many times what the
// others do, so luck is measured in its own spreads, or it would hide everyone else's timers.
pub type Yardstick { mean: F64, spread: F64 }

// An ordinary branch's scores spread a little less than this. One with very few dropouts may always
// score the same, and then the least luck would seem boundless.
const least_spread = 200.0

pub fn Yardstick.of(scores: [Score]) -> Yardstick {
  require not scores.is_empty()

  mean = scores.sum(score => F64(score)) / F64(scores.size)
  variance = scores.sum(score => (F64(score) - mean).powi(2)) / F64(scores.size)
  Yardstick { mean, spread: max(variance.sqrt(), least_spread) }
}

// How many spreads above the mean the best of these scores is.
pub fn Yardstick.luck(self, scores: [Score]) -> F64 {
  best = scores.max() else panic("there are shuffles")
  (F64(best) - @mean) / @spread
}

// What this branch would score with that much luck.
pub fn Yardstick.score_with(self, luck: F64) -> Int {
  (@mean + luck * @spread).round().to_int() else panic("a score is finite")
}
