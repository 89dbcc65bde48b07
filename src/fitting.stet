// Fits one rhythm to the trial periods that beat the shuffles, and gives it a score.
import ./beat { Beat, Record }
import ./bursts { Bursts }
import ./chance { restart_scores }
import ./folding { Peak }
import ./restarts
import ./rhythm { Rhythm }
import ./score { Score }
import ./settings { Settings }
import ./spacing

// Gaps in the monitoring give a true period look-alikes, which a coarse fold can't tell from it. So
// this many of the highest peaks are polished before one is chosen.
const finalists = 24

// The best beat among the peaks that score above `to_beat`. There has to be one.
pub fn best_beat(record: Record, peaks: [Peak], to_beat: Score) -> Beat {
  winners = peaks.filter(peak => peak.score > to_beat).sorted_by(peak => -peak.score)
  beats = winners.first_items(finalists).map(peak => record.polish(Beat.of(peak)))
  beats.max_by(beat => record.score(beat)) else panic("a peak beat the shuffles")
}

// True if the rhythm is from these bursts, and has its own beat's score unless it also beats
// shuffles that may restart.
pub spec fn is_earned(rhythm: Rhythm, bursts: Bursts, settings: Settings) -> Bool {
  rhythm.is_from(bursts)
    and (rhythm.score == bursts.record().score(rhythm.beat)
      or restart_scores(bursts, settings).all(score => rhythm.score > score))
}

// If the timer restarts, the beat only passes through one run, and the others count against it. So
// it's scored by them all, if shuffles that get the same chance don't do as well.
pub fn fit_rhythm(bursts: Bursts, rough: Beat, settings: Settings, to_beat: Score) -> Rhythm {
  claim is_earned(result, bursts, settings)

  from_gaps = restarts.account_from_gaps(bursts.record())
  beat = spacing.true_spacing(bursts.record(), rough, from_gaps, settings.burst_gap(), to_beat)
  by_beat = Rhythm.of(beat, bursts)
  by_runs = by_beat.scored_by_runs(from_gaps) else return by_beat
  if by_runs.beats(restart_scores(bursts, settings)) { by_runs } else { by_beat }
}
