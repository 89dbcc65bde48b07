// Prepares a record so that it can fairly be compared with chance, and makes the chance records.
import random { Rng }
import ./monitoring { Monitoring, Time, is_covered }

// The first dropout of each burst, in order. A burst ends after `gap` of quiet. That's measured on
// the monitored clock, or a link that flaps all week would seem to start again every morning.
pub fn burst_starts(dropouts: [Time], monitoring: Monitoring, gap: Int) -> List<Time> {
  var starts = List<Time>(), previous: Int? = none
  for time in dropouts.sorted() {
    reading = monitoring.reading_at(time) else continue
    is_same_burst = previous is some(earlier) and reading - earlier < gap
    if not is_same_burst { starts.push(time) }
    previous = reading
  }

  starts
}

// Moves each monitored time to a random moment that could have been rounded to it. Without this,
// the ticks of the logger's clock would be a rhythm that no shuffle has.
pub fn unround(
  times: [Time],
  monitoring: Monitoring,
  resolution: Int,
  edit rng: Rng,
) -> List<Time> {
  var moved = List<Time>()
  for time in times {
    reading = monitoring.reading_at(time) else panic("only monitored times are searched")
    nearby = reading - resolution / 2 + rng.below(resolution)
    moved.push(monitoring.time_at(nearby.floor_mod(monitoring.total)))
  }

  moved.sorted()
}

// One shuffled record, in order. Its times are spread at random over the monitored time, but stay
// `gap` apart as the starts of bursts do. Otherwise a busy record would be unlike all its shuffles.
// For the same reason, they fall on ticks if the record's do, and are unrounded as those are.
pub fn scatter(
  count: Size,
  monitoring: Monitoring,
  gap: Int,
  tick: Int,
  edit rng: Rng,
) -> List<Time> {
  claim result.size == count
  claim every time in result { is_covered(monitoring.spans, time) }

  room = (monitoring.total - (count - 1) * gap) / tick
  var times = List<Time>()
  for index, slack in List.filled_by(count, _ => rng.below(room)).sorted() {
    within_tick = if tick > 1 { rng.below(tick) } else { 0 }
    times.push(monitoring.time_at(slack * tick + index * gap + within_tick))
  }

  times
}

// Moves each time of a shuffle to the middle of its tick, where a polled record's times are.
pub fn round(times: [Time], monitoring: Monitoring, tick: Int) -> List<Time> {
  times.map(time => {
    reading = monitoring.reading_at(time) else panic("a shuffle's times are monitored")
    monitoring.time_at(reading - reading % tick + tick / 2)
  })
}
