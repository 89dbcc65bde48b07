import ./monitoring { Time }
import ./samples { day, hour, minute, nonstop, quick_settings, timer }

const extent = Span { first: 0, last: day - 1 }

fn analyzed(dropouts: [Time]) -> Analysis {
  analysis.analyze(dropouts, nonstop(1), quick_settings(hour, 8 * hour))
}

test "a spiral is wound at the beat that's announced, or else at the best trial period" {
  found = analyzed(timer(nonstop(1), 97 * minute))
  (some(rhythm), some(peak)) = (found.rhythm(), found.best) else panic("missed")
  expect Winding.of(rhythm.beat, found, extent) == Winding { beat: rhythm.beat, reason: :rhythm }
  expect Winding.of(none, found, extent) == Winding { beat: Beat.of(peak), reason: :best_trial }
}

test "with no score or no search, a spiral is wound at an arbitrary period" {
  (unscored, unsearched) = (Winding.of(none, analyzed([]), extent), Winding.of(none, none, extent))
  expect (unscored.reason, unscored.beat.period) == (:arbitrary, F64(2 * hour))
  expect (unsearched.reason, unsearched.beat.period) == (:arbitrary, F64(12 * hour))
}
