// Warns of an answer that the times alone can't settle. A caution is worked out from the finished
// analysis, so it can't change what was found.
import ./analysis { Analysis }
import ./monitoring { Monitoring, Time, is_covered }
import ./rhythm { Rhythm }
import ./words

// Which options were on the command line. Whoever gave one doesn't need to be told of it.
pub data Given { resolution: Bool = false, burst: Bool = false }

spec fn nearest_second(rhythm: Rhythm) -> Int? { (rhythm.beat.period / 1000.0).round().to_int() }

// The minutes between a monitor's checks, if those could be all there is to the rhythm.
fn suspect_clock(analysis: Analysis) -> Int? {
  claim every minutes: Int {
    (result == minutes)
      == (analysis.rhythm() is some(rhythm)
        and 2 <= minutes <= 60
        and nearest_second(rhythm) == 60 * minutes
        and 10 * rhythm.repeats.size >= 9 * analysis.bursts)
  }

  rhythm = try analysis.rhythm()
  seconds = try (rhythm.beat.period / 1000.0).round().to_int()
  if seconds % 60 != 0 or seconds < 120 or seconds > 3600 { return none }
  if 10 * rhythm.repeats.size < 9 * analysis.bursts { return none }
  seconds / 60
}

fn on_polling(minutes: Int) -> Text {
  step = words.duration(minutes * 60_000)
  "If your monitor only checks every {step}, this may be its clock: give --resolution {step}."
}

// True if so many dropouts don't start a burst that a timer could be hiding among them.
fn are_many_merged(dropouts: [Time], monitoring: Monitoring, bursts: Int) -> Bool {
  claim {
    monitored = dropouts.count(time => is_covered(monitoring.spans, time))
    result == (bursts + 10 <= monitored and 5 * bursts <= 4 * monitored)
  }

  seen = dropouts.count(time => monitoring.reading_at(time) is not none)
  merged = seen - bursts
  merged >= 10 and 5 * merged >= seen
}

const on_bursts =
  "Many dropouts were merged into bursts. To look for a faster timer, lower --burst."

// The caution on polling, if it's due.
fn polling_lines(analysis: Analysis, given: Given) -> List<Text> {
  if not given.resolution and suspect_clock(analysis) is some(minutes) {
    [on_polling(minutes)]
  } else {
    []
  }
}

// The caution on bursts, if it's due.
pub fn burst_lines(
  dropouts: [Time],
  monitoring: Monitoring,
  analysis: Analysis,
  given: Given,
) -> List<Text> {
  is_due = not given.burst and are_many_merged(dropouts, monitoring, analysis.bursts)
  if is_due { [on_bursts] } else { [] }
}

// The lines that go under the headline.
pub fn lines(
  dropouts: [Time],
  monitoring: Monitoring,
  analysis: Analysis,
  given: Given,
) -> List<Text> uses nothing {
  claim {
    minutes = if given.resolution { none } else { suspect_clock(analysis) }
    is_merged = not given.burst and are_many_merged(dropouts, monitoring, analysis.bursts)
    result.size == (if minutes is none { 0 } else { 1 }) + (if is_merged { 1 } else { 0 })
      and (if minutes is some(step) { result[0] == on_polling(step) })
      and (if is_merged { result[result.size - 1] == on_bursts })
  }

  polling_lines(analysis, given) + burst_lines(dropouts, monitoring, analysis, given)
}
