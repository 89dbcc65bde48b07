import random { Rng }
import ./analysis { analyze }
import ./monitoring { Time }
import ./samples { day, hour, minute, monitored, nonstop, office_hours, quick_settings, timer }
import ./trials { Logger, a_fifth, rhythm_around }

type Timetable = daily | weekdays | working_hours | in_turns | irregular

// The period of a timer that pauses, its expiries and the length of its record. Its stretches last
// four turns or more and fill at least a quarter of the record, and often only just.
fn pausing_timer(kind: Timetable, edit rng: Rng) -> (Int, List<Time>, Int) {
  period = match kind {
    :weekdays => day
    :daily if rng.below(2) == 0 => rng.between(3, 6) * 15 * minute
    else => rng.between(40 * minute, 2 * hour)
  }

  turns = rng.between(4, 6)
  (on, off, extra) = (turns * period, rng.between(1, 3 * turns) * period, rng.below(3) * hour)
  var stretches = List<(Int, Int)>(), end = 0
  for count in 0..rng.between(8, 15) {
    (active, cycle) = match kind {
      :daily => (max(4 * period, 6 * hour) + extra, day)
      :weekdays => (5 * day, 7 * day)
      :working_hours => (9 * hour, if count % 5 == 4 { 3 * day } else { day })
      :in_turns => (on, on + off)
      :irregular => (on, on + rng.between(period, 3 * on))
    }

    stretches.push((end, end + active - 1))
    end += cycle
  }

  (period, timer(monitored(stretches), period), end)
}

test "a timer that pauses gets its own spacing, and all its repeats are red" {
  set_time_limit(120s)
  (kind, tick, is_lossy) = (each(Timetable.all), each(1, minute, 5 * minute), each(false, true))
  logger = Logger { tick, loss: if is_lossy { a_fifth } else { none } }
  var rng = random.new(tick + 100 * Int(kind) + 10 * Int(is_lossy) + each(0..3))
  (period, expiries, end) = pausing_timer(kind, edit rng)
  monitoring = monitored([(0, end)])
  trial = logger.log(expiries, monitoring, edit rng)
  rhythm = rhythm_around(period, trial.dropouts, monitoring)
  expect rhythm.beat.period.is_near(F64(period), 0.0005 * F64(period))
  expect trial.overlooked(rhythm) == []
}

test "a daily job with an hour of retries is daily, even if it's only watched by day" {
  set_time_limit(120s)
  (gap, monitoring) = (each(10, 15, 17, 20, 30) * minute, each(nonstop(14), office_hours(14)))
  tries = List.filled_by(hour / gap + 1, retry => 10 * hour + retry * gap)
  dropouts = tries.flat_map(time => List<Time>.filled_by(14, days => days * day + time))
  expect rhythm_around(gap, dropouts, monitoring).beat.period.is_near(F64(day), 1.0)
}

test "a job on weekdays is daily, even if it retries" {
  set_time_limit(120s)
  (weeks, tries) = (each(8, 12), each(1..=3))
  jobs = List.filled_by(5 * weeks, at => (at / 5 * 7 + at % 5) * day + 2 * hour)
  dropouts = jobs.flat_map(time => List<Time>.filled_by(tries, retry => time + retry * 30 * minute))
  chosen = quick_settings(30 * minute, 30 * minute, 5 * minute)
  rhythm = analyze(dropouts, nonstop(7 * weeks), chosen).rhythm() else panic("missed")
  expect rhythm.beat.period.is_near(F64(day), 1.0) and rhythm.repeats.size == jobs.size
}
