// Warns of an answer that the times alone can't settle. A caution is worked out from the finished
// analysis, so it can't change what was found.
import ./analysis { Analysis }
import ./rhythm { Rhythm }
import ./words

// Which options were on the command line. Whoever gave one doesn't need to be told of it.
pub data Given { resolution: Bool = false }

spec fn nearest_second(rhythm: Rhythm) -> Int? { (rhythm.beat.period / 1000.0).round().to_int() }

// The minutes between a monitor's checks, if those could be all there is to the rhythm.
fn suspect_clock(analysis: Analysis) -> Int? {
  claim every minutes: Int {
    (result == minutes)
      == (analysis.rhythm() is some(rhythm)
        and 2 <= minutes <= 60
        and nearest_second(rhythm) == 60 * minutes
        and 10 * rhythm.repeats.size >= 9 * analysis.bursts)
  }

  rhythm = try analysis.rhythm()
  seconds = try (rhythm.beat.period / 1000.0).round().to_int()
  if seconds % 60 != 0 or seconds < 120 or seconds > 3600 { return none }
  if 10 * rhythm.repeats.size < 9 * analysis.bursts { return none }
  seconds / 60
}

fn on_polling(minutes: Int) -> Text {
  step = words.duration(minutes * 60_000)
  "If your monitor only checks every {step}, this may be its clock: give --resolution {step}."
}

// The lines that go under the headline.
pub fn lines(analysis: Analysis, given: Given) -> List<Text> uses nothing {
  var found = List<Text>()
  if not given.resolution and suspect_clock(analysis) is some(minutes) {
    found.push(on_polling(minutes))
  }

  found
}
