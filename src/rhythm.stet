// A fitted beat, with the dropouts that bear it out.
import ./accounts { Account }
import ./beat { Beat, Hit, are_separate }
import ./bursts { Bursts }
import ./monitoring { Time }
import ./polling { Log }
import ./restarts { account_from_gaps }
import ./score { Score, min_repeats }
import ./spacing { fit_no_multiple }

// Monitoring had `chances` to see a repeat. `repeats` has those that it saw, as they were logged.
// The summary counts them and the spiral picks them out, so the two can't disagree.
pub type Rhythm {
  pub readonly beat: Beat,
  pub readonly score: Score,
  pub readonly repeats: List<Hit>,
  pub readonly chances: Int,
}
  // Each repeat has a turn and a dropout of its own, and it takes three to score.
  claim are_separate(@repeats)
  claim @score == 0 or @repeats.size >= 3
  claim fit_no_multiple(@repeats)

// True if the rhythm has the score of its own beat, or of the runs at its period, and each repeat
// is a dropout on that beat.
pub spec fn Rhythm.is_from(self, bursts: Bursts) -> Bool {
  (@score == bursts.record().score(@beat)
      or @score == restarts.score_at(account_from_gaps(bursts.record()), @beat.period))
    and every repeat in @repeats {
      bursts.log.stamps.has(repeat.time) and any start in bursts.starts {
        start == bursts.log.searched_time(repeat.time) and @beat.is_in_window(repeat.turn, start)
      }
    }
}

// Takes each hit back from the time that was searched to the time that was logged.
fn as_logged(hits: [Hit], log: Log) -> List<Hit> {
  claim result.size == hits.size
  claim every i, repeat in result { repeat.turn == hits[i].turn and log.stamps.has(repeat.time) }
  claim every i, repeat in result { log.searched_time(repeat.time) == hits[i].time }
  claim if are_separate(hits) { are_separate(result) }

  stamps = log.first_stamps()
  hits.map(hit => Hit { ..hit, time: stamps.get(hit.time) else panic("each burst was logged") })
}

pub fn Rhythm.of(beat: Beat, bursts: Bursts) -> Rhythm {
  proved require fit_no_multiple(bursts.record().tally(beat).hits)
  claim result.is_from(bursts)

  tally = bursts.record().tally(beat)
  repeats = as_logged(tally.hits, bursts.log)
  Rhythm { beat, score: tally.contrast.score(), repeats, chances: tally.contrast.cells }
}

// The same rhythm with the score of all its timer's runs, if it restarts and that's higher.
pub fn Rhythm.scored_by_runs(self, from_gaps: Account?) -> Rhythm? {
  claim if result is some(rhythm) {
    identical(rhythm.beat, @beat)
      and rhythm.repeats == @repeats
      and rhythm.score == restarts.score_at(from_gaps, @beat.period)
  }

  score = restarts.score_at(from_gaps, @beat.period)
  if score > @score and @repeats.size >= min_repeats { Rhythm { ..self, score } } else { none }
}

// A tie loses.
pub fn Rhythm.beats(self, shuffle_scores: [Score]) -> Bool {
  shuffle_scores.all(score => @score > score)
}

pub fn Rhythm.times(self) -> List<Time> { @repeats.map(repeat => repeat.time) }

// How far a repeat may be from when it was due. That's half a window, unless a tick that's just
// inside its window was stamped outside.
pub fn Rhythm.margin(self) -> F64 {
  var margin = @beat.window() / 2.0
  for repeat in @repeats {
    margin = max(margin, (F64(repeat.time) - @beat.due(repeat.turn)).abs())
  }

  margin
}
