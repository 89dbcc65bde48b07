// A fitted beat, with the dropouts that bear it out.
import ./beat { Beat, Hit }
import ./bursts { Bursts }
import ./monitoring { Time }
import ./score { Score }

// Monitoring had `chances` to see a repeat. `repeats` has those that it saw, as they were logged.
// The summary counts them and the spiral picks them out, so the two can't disagree.
pub type Rhythm {
  pub readonly beat: Beat,
  pub readonly score: Score,
  pub readonly repeats: List<Hit>,
  pub readonly chances: Int,
}

pub fn Rhythm.of(beat: Beat, bursts: Bursts) -> Rhythm {
  tally = bursts.record().tally(beat)
  stamps = bursts.log.first_stamps()
  repeats = tally.hits.map(hit => {
    Hit { ..hit, time: stamps.get(hit.time) else panic("each burst was logged") }
  })

  Rhythm { beat, score: tally.contrast.score(), repeats, chances: tally.contrast.cells }
}

// A tie loses.
pub fn Rhythm.beats(self, shuffle_scores: [Score]) -> Bool {
  shuffle_scores.all(score => @score > score)
}

pub fn Rhythm.times(self) -> List<Time> { @repeats.map(repeat => repeat.time) }

// How far a repeat may be from when it was due. That's half a window, unless a tick that's just
// inside its window was stamped outside.
pub fn Rhythm.margin(self) -> F64 {
  var margin = @beat.window() / 2.0
  for repeat in @repeats {
    margin = max(margin, (F64(repeat.time) - @beat.due(repeat.turn)).abs())
  }

  margin
}
