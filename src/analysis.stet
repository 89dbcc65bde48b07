// Decides whether a record has a rhythm. Its best trial period has to beat the shuffles, and then
// so does the period that's fitted to it.
part busy_polls

import random
import ./beat { Record }
import ./chance
import ./fitting { best_beat, fit_rhythm, is_earned }
import ./folding { Peak, Search }
import ./monitoring { Monitoring, Time, is_covered }
import ./polling
import ./rhythm { Rhythm }
import ./score { Score }
import ./settings { Settings }
import ./shuffles

pub type Analysis {
  pub readonly settings: Settings,
  pub readonly bursts: Size,
  pub readonly curve: List<Peak?>,
  pub readonly best: Peak?,
  pub readonly shuffle_scores: List<Score>,
  pub readonly fit: Rhythm?,
}
  claim @shuffle_scores.size == @settings.shuffles
  // A period is fitted exactly when the record's best score beats that of every shuffle.
  claim (@fit is not none) == (@best is some(peak) and @shuffle_scores.all(s => peak.score > s))

// What's announced. Fitting moves the period, so it has to beat the shuffles again in its own
// right.
pub fn Analysis.rhythm(self) -> read Rhythm? {
  claim (result is not none) == (@fit is some(fit) and @shuffle_scores.all(s => fit.score > s))
  claim if result is some(rhythm) { @fit is some(fit) and identical(rhythm, fit) }
  claim if result is some(rhythm) { rhythm.repeats.size >= 3 }

  if @fit is some(fit) and fit.beats(@shuffle_scores) { fit } else { none }
}

pub fn Analysis.best_score(self) -> Score { @best?.score else 0 }

pub fn Analysis.score_to_beat(self) -> Score {
  @shuffle_scores.max() else panic("there are shuffles")
}

fn analyze_at_resolution(dropouts: [Time], given: Monitoring, settings: Settings) -> Analysis {
  claim result.settings == settings
  claim if result.fit is some(fit) { is_earned(fit, settings.bursts(dropouts, given), settings) }

  var rng = random.new(settings.seed)
  bursts = settings.bursts(dropouts, given)
  (monitoring, starts) = (bursts.log.monitoring, bursts.starts)
  search = Search { monitoring, range: settings.range, resolution: settings.resolution }
  times = shuffles.unround(starts, monitoring, settings.resolution, edit rng)
  curve = search.curve(times)
  peaks = curve.filter_map(peak => peak)
  best = peaks.max_by(peak => peak.score)

  shuffle_scores = chance.trial_scores(bursts, settings, edit rng)
  to_beat = shuffle_scores.max() else panic("there are shuffles")
  var fit: Rhythm? = none
  if best is some(peak) and peak.score > to_beat {
    // Peaks are compared on the unrounded times, where none can gain by the logger's ticks. But
    // those would blur a spacing of a few ticks, so that's found from the times as they were
    // logged.
    unrounded = Record { ..bursts.record(), times, tick: 1 }
    fit = fit_rhythm(bursts, best_beat(unrounded, peaks, to_beat), settings, to_beat)
  }

  Analysis { settings, bursts: starts.size, curve, best, shuffle_scores, fit }
}

pub fn analyze(dropouts: [Time], monitoring: Monitoring, settings: Settings) -> Analysis
    uses nothing {
  claim result.settings == settings

  // However the period was come by, its score is from these dropouts. That's the score of its own
  // beat, or else of its timer's runs, which also beat shuffles that were searched for runs.
  claim if result.fit is some(fit) {
    is_earned(fit, settings.bursts(dropouts, monitoring), settings)
      or is_earned_at_ticks(fit, dropouts, monitoring, settings)
  }

  claim if result.fit is some(fit) {
    every repeat in fit.repeats {
      dropouts.has(repeat.time) and is_covered(monitoring.spans, repeat.time)
    }
  }

  found = analyze_at_resolution(dropouts, monitoring, settings)
  fit = found.fit else return found
  if not polling.may_be_busy_polls(dropouts, settings.resolution) { return found }
  timer = timer_behind_polls(dropouts, monitoring, settings, fit)
    else fraction_behind_polls(dropouts, monitoring, settings, fit, found.score_to_beat())
    else return found
  Analysis { ..found, fit: timer }
}
