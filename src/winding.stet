// Chooses the beat that a spiral is wound at, for the full chart and for a branch's panel.
import ./analysis { Analysis }
import ./beat { Beat, fewest_columns }
import ./monitoring { Span }

pub type Reason = rhythm | best_trial | arbitrary

pub data Winding { beat: Beat, reason: Reason }

// With no beat that's `announced`, the spiral shows how little the best trial has to offer. A
// branch that's too short to search has no analysis.
pub fn Winding.of(announced: Beat?, analysis: read Analysis?, extent: Span) -> Winding {
  if announced is some(beat) { return Winding { beat, reason: :rhythm } }
  if analysis?.best is some(peak) { return Winding { beat: Beat.of(peak), reason: :best_trial } }

  period = if analysis?.settings.range is some(range) {
    F64(max(range.longest / 4, range.shortest))
  } else {
    F64(extent.length()) / 2.0
  }

  beat = Beat { anchor: F64(extent.first), period, columns: fewest_columns }
  Winding { beat, reason: :arbitrary }
}

// For the full chart's legend.
pub table heading(reason: Reason) -> Str {
  :rhythm     => "The spiral is wound at the rhythm's period"
  :best_trial => "The spiral is wound at the best trial period, so any line-up may be luck"
  :arbitrary  => "No trial period scored, so the spiral is wound at an arbitrary one"
}

// For under a panel's spiral. It doesn't give the period, which may be a doubtful one.
pub table caption(reason: Reason) -> Str {
  :rhythm     => "Wound at the rhythm's period."
  :best_trial => "Wound at the best trial period, so any line-up may be luck."
  :arbitrary  => "Wound at an arbitrary period."
}
