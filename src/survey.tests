import random
import ./folding { Range }
import ./monitoring { Monitoring, Time }
import ./polling
import ./samples {
  day, hour, minute, monitored, noise, nonstop, polled, quick_settings, second, timer,
}

fn job(dropouts: [Time], monitoring: Monitoring, range: Range, seed: Int = 1) -> Job {
  resolution = polling.apparent_resolution(dropouts, monitoring)
  settings = Settings { ..quick_settings(range.shortest, range.longest, resolution), seed }
  Job { name: "", branch: Branch { dropouts, monitoring }, settings }
}

const hours = Range { shortest: 2 * hour, longest: 6 * hour }
const too_short = Job { ..job([], nonstop(1), hours), settings: none }

test "one branch's bar isn't raised, even beside one that's too short" {
  findings = search([too_short, job(noise(nonstop(1), 12, each(0..20)), nonstop(1), hours)])
  expect findings[0].alone is none and findings[0].rhythm() is none
  expect findings[1].bar == findings[1].alone?.score_to_beat()
  expect not findings.any(finding => finding.is_doubtful())
}

type Likeness = same_counts | varied | same_dropouts

// With 19 shuffles, one log in 20 should pass by luck. More than 9 in 80 has a chance of under 1%.
test "a log with no timers seldom shows a rhythm, however many branches and however alike" {
  set_time_limit(120s)
  (likeness, count) = (each(Likeness.all), each(2, 20))
  range = Range { shortest: 6 * hour, longest: 7 * hour }
  var alarms = 0, doubts = 0
  for seed in 1..=80 {
    findings = search(List.filled_by(count, at => {
      (days, dropouts) = if likeness == :varied { (1 + at % 2, 4 + at) } else { (1, 15) }
      source = if likeness == :same_dropouts { 0 } else { at }
      job(noise(nonstop(days), dropouts, 100 * seed + source), nonstop(days), range, -seed)
    }))

    if findings.any(finding => finding.rhythm() is not none) { alarms += 1 }
    if findings.any(finding => finding.is_doubtful()) { doubts += 1 }
  }

  expect alarms <= 9
  if count == 20 and likeness != :same_dropouts { expect doubts > 20 }
}

test "a clean timer with 20 repeats is announced among 200 branches, as it is alone" {
  set_time_limit(120s)
  period = 187 * minute + 13 * second
  (monitoring, range) = (monitored([(0, 20 * period)]), Range { ..hours, shortest: 3 * hour })
  timed = [second, minute, 5 * minute].map(tick => {
    job(polled(timer(monitoring, period), tick), monitoring, range)
  })

  quiet = List.filled_by(197, at => job(noise(monitoring, at % 40, at), monitoring, range))
  findings = search(timed + quiet)
  for at, one in timed {
    announced = findings[at].rhythm() else panic("missed")
    expect announced.repeats.size == 20 and search([one])[0].rhythm() == announced
  }
}

test "a branch whose shuffles score very high doesn't hide another's timer" {
  set_time_limit(120s)
  var rng = random.new(each(0..4)), crowded: List<Time> = [0]
  while crowded[crowded.size - 1] < day {
    crowded.push(crowded[crowded.size - 1] + rng.between(120 * second, 123 * second))
  }

  monitoring = monitored([(0, 60 * hour)])
  findings = search([
    job(crowded, nonstop(1), Range { shortest: 10 * minute, longest: 30 * minute }),
    job(timer(monitoring, 181 * minute + second), monitoring, hours),
  ])

  (some(busy), some(timed)) =
    (findings[0].alone, findings[1].alone) else panic("both were searched")
  expect busy.score_to_beat() > timed.best_score()
  expect findings[1].rhythm() is not none
}

test "many quick searches make a slow job" {
  quick = job(noise(nonstop(60), 100, 1), nonstop(60), Range { shortest: minute, longest: day })
  expect not is_slow([quick] + List.filled(200, too_short))

  // Three would be quick if it weren't for the fresh shuffles.
  expect not is_slow([quick, quick]) and is_slow([quick, quick, quick])
}
