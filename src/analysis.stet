// Decides whether a record has a rhythm.
import random
import ./beat { Beat, Record }
import ./chance
import ./fitting { best_beat, fit_rhythm, is_earned }
import ./folding { Peak, Search }
import ./monitoring { Monitoring, Time, is_covered }
import ./polling
import ./rhythm { Rhythm }
import ./score { Score }
import ./settings { Settings }
import ./shuffles
import ./spacing

pub type Analysis {
  pub readonly settings: Settings,
  pub readonly bursts: Size,
  pub readonly curve: List<Peak?>,
  pub readonly best: Peak?,
  pub readonly shuffle_scores: List<Score>,
  pub readonly fit: Rhythm?,
}
  claim @shuffle_scores.size == @settings.shuffles
  // A period is fitted exactly when the record's best score beats that of every shuffle.
  claim (@fit is not none) == (@best is some(peak) and @shuffle_scores.all(s => peak.score > s))

// What's announced. Fitting moves the period, so it has to beat the shuffles again in its own
// right.
pub fn Analysis.rhythm(self) -> read Rhythm? {
  claim (result is not none) == (@fit is some(fit) and @shuffle_scores.all(s => fit.score > s))
  claim if result is some(rhythm) { @fit is some(fit) and identical(rhythm, fit) }
  claim if result is some(rhythm) { rhythm.repeats.size >= 3 }

  if @fit is some(fit) and fit.beats(@shuffle_scores) { fit } else { none }
}

pub fn Analysis.best_score(self) -> Score { @best?.score else 0 }

pub fn Analysis.score_to_beat(self) -> Score {
  @shuffle_scores.max() else panic("there are shuffles")
}

fn analyze_at_resolution(dropouts: [Time], given: Monitoring, settings: Settings) -> Analysis {
  claim result.settings == settings
  claim if result.fit is some(fit) { is_earned(fit, settings.bursts(dropouts, given), settings) }

  var rng = random.new(settings.seed)
  bursts = settings.bursts(dropouts, given)
  (monitoring, starts) = (bursts.log.monitoring, bursts.starts)
  search = Search { monitoring, range: settings.range, resolution: settings.resolution }
  times = shuffles.unround(starts, monitoring, settings.resolution, edit rng)
  curve = search.curve(times)
  peaks = curve.filter_map(peak => peak)
  best = peaks.max_by(peak => peak.score)

  shuffle_scores = chance.trial_scores(bursts, settings, edit rng)
  to_beat = shuffle_scores.max() else panic("there are shuffles")
  var fit: Rhythm? = none
  if best is some(peak) and peak.score > to_beat {
    // Peaks are compared on the unrounded times, where none can gain by the logger's ticks. But
    // those would blur a spacing of a few ticks, so that's found from the times as they were
    // logged.
    unrounded = Record { ..bursts.record(), times, tick: 1 }
    fit = fit_rhythm(bursts, best_beat(unrounded, peaks, to_beat), settings, to_beat)
  }

  Analysis { settings, bursts: starts.size, curve, best, shuffle_scores, fit }
}

// A timer that fills many five-minute ticks is seen up to five minutes late, so at a resolution of
// a minute, only the ticks or a multiple line up. This looks for it among those ticks, if it's
// other than `fit`. It has to be tight and win by far, or luck or a busy hour could displace a true
// 5m rhythm.
fn timer_behind_polls(
  dropouts: [Time],
  monitoring: Monitoring,
  settings: Settings,
  fit: Rhythm,
) -> Rhythm? {
  claim if result is some(timer) {
    at_ticks = settings.at_five_minutes()
    is_earned(timer, at_ticks.bursts(dropouts, monitoring), at_ticks)
  }

  // It beats as many shuffles of those ticks as were asked for.
  claim if result is some(timer) {
    full = analyze_at_resolution(dropouts, monitoring, settings.at_five_minutes())
    full.shuffle_scores.size == settings.shuffles and full.shuffle_scores.all(s => timer.score > s)
  }

  coarse = settings.at_five_minutes()

  // A few shuffles rule out most logs, so only the rest pay for a second search in full.
  glance = analyze_at_resolution(dropouts, monitoring, Settings { ..coarse, shuffles: 19 })
  timer = try glance.rhythm()
  is_tight = timer.beat.window() < F64(2 * coarse.resolution)
  is_same = (timer.beat.period - fit.beat.period).abs() < 1.0
  if is_same or not is_tight or 2 * glance.best_score() <= 3 * glance.score_to_beat() {
    return none
  }

  if settings.shuffles == 19 { return timer }
  full = analyze_at_resolution(dropouts, monitoring, coarse)
  full.rhythm()
}

// If `fit` is a multiple of such a timer, the timer can be found among its fractions, even when
// it's too weak to win a search of its own. It may also be half a multiple, which passes through
// two of the timer's ticks.
fn fraction_behind_polls(
  dropouts: [Time],
  monitoring: Monitoring,
  settings: Settings,
  fit: Rhythm,
  to_beat: Score,
) -> Rhythm? {
  claim if result is some(timer) {
    at_ticks = settings.at_five_minutes()
    is_earned(timer, at_ticks.bursts(dropouts, monitoring), at_ticks)
  }

  coarse = settings.at_five_minutes()
  bursts = coarse.bursts(dropouts, monitoring)
  record = bursts.record()
  var best: Rhythm? = none
  for multiple in [fit.beat, spacing.every_nth(fit.beat, 2, 0)] {
    // A half has to be two ticks.
    if record.ticks_in(multiple.period) < 4 { continue }
    found = fit_rhythm(bursts, record.polish(multiple), coarse, to_beat)
    if found.score > (best?.score else 0) { best = found }
  }

  timer = try best
  if timer.beat.period < 0.75 * fit.beat.period { timer } else { none }
}

pub fn analyze(dropouts: [Time], monitoring: Monitoring, settings: Settings) -> Analysis
    uses nothing {
  claim result.settings == settings

  // However the period was come by, it's judged by its own score on these dropouts.
  claim if result.fit is some(fit) {
    at_ticks = settings.at_five_minutes()
    is_earned(fit, settings.bursts(dropouts, monitoring), settings)
      or is_earned(fit, at_ticks.bursts(dropouts, monitoring), at_ticks)
  }

  claim if result.fit is some(fit) {
    every repeat in fit.repeats {
      dropouts.has(repeat.time) and is_covered(monitoring.spans, repeat.time)
    }
  }

  found = analyze_at_resolution(dropouts, monitoring, settings)
  fit = found.fit else return found
  if not polling.may_be_busy_polls(dropouts, settings.resolution) { return found }
  timer = timer_behind_polls(dropouts, monitoring, settings, fit)
    else fraction_behind_polls(dropouts, monitoring, settings, fit, found.score_to_beat())
    else return found
  Analysis { ..found, fit: timer }
}
