// The second search of a five-minute log that's too busy for its polling to be detected. A timer
// that fills so many ticks is seen up to five minutes late, so at a resolution of a minute, only
// the ticks or a multiple line up. It's looked for again among those ticks.
part of analysis

// True if the rhythm has earned its score on these dropouts, taken at their five-minute ticks.
spec fn is_earned_at_ticks(
  rhythm: Rhythm,
  dropouts: [Time],
  monitoring: Monitoring,
  settings: Settings,
) -> Bool {
  at_ticks = settings.at_five_minutes()
  is_earned(rhythm, at_ticks.bursts(dropouts, monitoring), at_ticks)
}

// A few shuffles rule out most logs, so only the rest pay for a second search in full.
const shuffles_at_a_glance = 19

// True if the search has found a timer other than `fit`. It has to be tight, and beat the shuffles
// by half as much again, or luck or a busy hour could displace a true 5m rhythm.
fn Analysis.displaces(self, fit: Rhythm) -> Bool {
  timer = @rhythm() else return false
  is_tight = timer.beat.window() < F64(2 * @settings.resolution)
  is_same = (timer.beat.period - fit.beat.period).abs() < 1.0
  is_tight and not is_same and 2 * @best_score() > 3 * @score_to_beat()
}

// The timer that wins a search of its own among the ticks, if it displaces `fit`.
fn timer_behind_polls(
  dropouts: [Time],
  monitoring: Monitoring,
  settings: Settings,
  fit: Rhythm,
) -> Rhythm? {
  claim if result is some(timer) { is_earned_at_ticks(timer, dropouts, monitoring, settings) }

  // It beats as many shuffles of those ticks as were asked for.
  claim if result is some(timer) {
    full = analyze_at_resolution(dropouts, monitoring, settings.at_five_minutes())
    full.shuffle_scores.size == settings.shuffles and full.shuffle_scores.all(s => timer.score > s)
  }

  at_ticks = settings.at_five_minutes()
  quick = Settings { ..at_ticks, shuffles: shuffles_at_a_glance }
  glance = analyze_at_resolution(dropouts, monitoring, quick)
  if not glance.displaces(fit) { return none }
  if settings.shuffles == shuffles_at_a_glance { return glance.rhythm() }
  full = analyze_at_resolution(dropouts, monitoring, at_ticks)
  full.rhythm()
}

// The longest fraction that can be found is two thirds of the period, as a third of its double. So
// one that's above this share of it is only the same period, fitted again.
const longest_fraction = 0.75

// If `fit` is a multiple of the timer, the timer can be found among its fractions, even when it's
// too weak to win a search of its own. It may also be half a multiple, which passes through two of
// the timer's ticks.
fn fraction_behind_polls(
  dropouts: [Time],
  monitoring: Monitoring,
  settings: Settings,
  fit: Rhythm,
  to_beat: Score,
) -> Rhythm? {
  claim if result is some(timer) { is_earned_at_ticks(timer, dropouts, monitoring, settings) }

  at_ticks = settings.at_five_minutes()
  bursts = at_ticks.bursts(dropouts, monitoring)
  record = bursts.record()
  var best: Rhythm? = none
  for multiple in [fit.beat, fit.beat.every_nth(2, 0)] {
    // A half has to be two ticks.
    if record.most_columns_in(multiple.period) < 4 { continue }
    found = fit_rhythm(bursts, record.polish(multiple), at_ticks, to_beat)
    if found.score > (best?.score else 0) { best = found }
  }

  timer = try best
  if timer.beat.period < longest_fraction * fit.beat.period { timer } else { none }
}
