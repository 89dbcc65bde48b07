import random
import ./polling
import ./samples {
  day, flapping, hour, minute, monitored, noise, nonstop, office_hours, polled, quick_settings,
  restarting_timer, second, timer,
}

test "a timer is found among three times as many other dropouts" {
  monitoring = office_hours(12)
  expiries = timer(monitoring, 197 * minute, minute)
  dropouts = expiries + noise(monitoring, 3 * expiries.size, 1)
  rhythm =
    analyze(dropouts, monitoring, quick_settings(2 * hour, 2 * day)).rhythm() else panic("missed")
  expect (rhythm.beat.period - F64(197 * minute)).abs() < F64(second)
}

test "the true spacing is found, whether it's inside the range, below it or above it" {
  monitoring = nonstop(6)
  period = each(41, 197, 611) * minute
  dropouts = timer(monitoring, period, 20 * second) + noise(monitoring, 5, 1)
  rhythm =
    analyze(dropouts, monitoring, quick_settings(3 * hour, 6 * hour)).rhythm() else panic("missed")
  expect (rhythm.beat.period - F64(period)).abs() < F64(2 * second)
}

test "the true spacing is found from any multiple, however coarse the ticks, down to two" {
  set_time_limit(120s)
  tick = each(second, 20 * second, minute, 5 * minute, hour)
  var rng = random.new(tick + each(0..12))
  monitoring = monitored([(0, 1500 * tick)])

  // Half of the timers take a whole number of ticks.
  period = rng.between(2, 6) * tick + rng.below(2) * rng.below(tick)
  dropouts = polled(timer(monitoring, period), tick)
  tried = period * rng.between(2, 4)
  chosen = Settings { ..quick_settings(tried, tried, tick), burst: rng.below(period) }
  rhythm = analyze(dropouts, monitoring, chosen).rhythm() else panic("missed")
  expect rhythm.beat.period.is_near(F64(period), 0.001 * F64(period))
}

test "late stamps, misses and other dropouts don't bend a timer of whole ticks" {
  set_time_limit(120s)
  (tick, seed) = (5 * minute, each(0..10))
  (period, monitoring) = (each(2, 3, 7) * tick, each(nonstop(3), office_hours(9)))
  var rng = random.new(seed)
  expiries = timer(monitoring, period).filter(_ => rng.below(10) < 7)
  dropouts = polled(expiries + noise(monitoring, expiries.size / 3, seed), tick, 5 * second)
  chosen = quick_settings(2 * period, 2 * period, tick)
  rhythm = analyze(dropouts, monitoring, chosen).rhythm() else panic("missed")
  expect rhythm.beat.period.is_near(F64(period), 1.0)
}

// Searches a few periods around the timer's.
fn rhythm_around(period: Int, dropouts: [Time], monitoring: Monitoring) -> Rhythm {
  resolution = polling.apparent_resolution(dropouts, monitoring)
  analyze(dropouts, monitoring, quick_settings(period * 9 / 10, period * 11 / 10, resolution))
      .rhythm()
    else panic("missed")
}

// Expects the timer's period to within a part in 2,000.
fn expect_period(period: Int, dropouts: [Time], monitoring: Monitoring) {
  rhythm = rhythm_around(period, dropouts, monitoring)
  expect rhythm.beat.period.is_near(F64(period), 0.0005 * F64(period))
}

type Logger = exact | jittery | by_minute | lossy

fn logged(kind: Logger, expiries: [Time], monitoring: Monitoring, seed: Int) -> List<Time> {
  var rng = random.new(seed)
  late: List<Time> = expiries.map(time => time + rng.between(0, 20 * second))
  match kind {
    :exact => expiries
    :jittery => late
    :by_minute => polled(expiries, minute, 2 * second)
    :lossy => late.filter(_ => rng.below(4) > 0) + noise(monitoring, expiries.size / 3, seed)
  }
}

test "a timer that restarts between long runs keeps its spacing, however it jumps" {
  set_time_limit(120s)
  (runs, parts, logger) = (each(2, 3, 8), each(2, 3, 4, 7, 1000), each(Logger.all))
  seed = 10_000 * runs + 10 * parts + Int(logger)
  var rng = random.new(seed)
  period = rng.between(40 * minute, 4 * hour)
  expiries = restarting_timer(period, runs, parts, edit rng)
  monitoring = monitored([(0, expiries[expiries.size - 1] + minute)])
  expect_period(period, logged(logger, expiries, monitoring, seed), monitoring)
}

test "a timer that never restarts keeps its spacing, however often it misses" {
  set_time_limit(120s)
  (tenths, seed) = (each(2, 3, 5), each(0..12))
  var rng = random.new(100 * tenths + seed)
  period = rng.between(40 * minute, 4 * hour)
  monitoring = monitored([(0, 150 * period)])
  expiries = timer(monitoring, period, 20 * second).filter(_ => rng.below(10) < tenths)
  expect_period(period, expiries, monitoring)
}

test "turns that weren't monitored don't make a restart" {
  set_time_limit(120s)
  (period, step, run) = (97 * minute, each(2, 3), each(20, 35))

  // One turn in every `step` is watched, and which one it is changes after each run.
  turns = List.filled_by(3 * run, at => at * step + at / run)
  monitoring = monitored(turns.map(turn => (turn * period, turn * period + period * 2 / 3)))
  expect_period(period, timer(monitoring, period, 20 * second), monitoring)
}

// A timer's log, with the expiries that dropped the link and the other dropouts that went into it.
data Trial { dropouts: List<Time>, repeats: List<Time>, others: List<Time>, tick: Int }

// Each repeat is up to 20s late. If it's lossy, a fifth are missed and as many others are added.
fn Trial.new(
  expiries: [Time],
  monitoring: Monitoring,
  tick: Int,
  is_lossy: Bool,
  edit rng: Rng,
) -> Trial {
  kept = expiries.filter(_ => not is_lossy or rng.below(5) > 0)
  repeats: List<Time> = kept.map(time => time + rng.between(0, 20 * second))
  others = noise(monitoring, if is_lossy { expiries.size / 5 } else { 0 }, rng.below(1000))
  Trial { dropouts: polled(repeats + others, tick), repeats, others, tick }
}

// The repeats that aren't red, though no other dropout can have started their bursts.
fn Trial.overlooked(self, rhythm: Rhythm) -> List<Time> {
  red = Set.of(rhythm.times())
  @repeats.filter(time => {
    not red.has(time.round_up(@tick))
      and not @others.any(other => 0 <= time - other < 2 * minute + @tick)
  })
}

type Timetable = daily | weekdays | working_hours | in_turns | irregular

// The period of a timer that pauses, its expiries and the length of its record. Its stretches last
// four turns or more and fill at least a quarter of the record, and often only just.
fn pausing_timer(kind: Timetable, edit rng: Rng) -> (Int, List<Time>, Int) {
  period = match kind {
    :weekdays => day
    :daily if rng.below(2) == 0 => rng.between(3, 6) * 15 * minute
    else => rng.between(40 * minute, 2 * hour)
  }

  turns = rng.between(4, 6)
  (on, off, extra) = (turns * period, rng.between(1, 3 * turns) * period, rng.below(3) * hour)
  var stretches = List<(Int, Int)>(), end = 0
  for count in 0..rng.between(8, 15) {
    (active, cycle) = match kind {
      :daily => (max(4 * period, 6 * hour) + extra, day)
      :weekdays => (5 * day, 7 * day)
      :working_hours => (9 * hour, if count % 5 == 4 { 3 * day } else { day })
      :in_turns => (on, on + off)
      :irregular => (on, on + rng.between(period, 3 * on))
    }

    stretches.push((end, end + active - 1))
    end += cycle
  }

  (period, timer(monitored(stretches), period), end)
}

test "a timer that pauses gets its own spacing, and all its repeats are red" {
  set_time_limit(120s)
  (kind, tick, is_lossy) = (each(Timetable.all), each(1, minute, 5 * minute), each(false, true))
  var rng = random.new(tick + 100 * Int(kind) + 10 * Int(is_lossy) + each(0..3))
  (period, expiries, end) = pausing_timer(kind, edit rng)
  monitoring = monitored([(0, end)])
  trial = Trial(expiries, monitoring, tick, is_lossy, edit rng)
  rhythm = rhythm_around(period, trial.dropouts, monitoring)
  expect rhythm.beat.period.is_near(F64(period), 0.0005 * F64(period))
  expect trial.overlooked(rhythm) == []
}

test "a daily job with an hour of retries is daily, even if it's only watched by day" {
  set_time_limit(120s)
  (gap, monitoring) = (each(10, 15, 17, 20, 30) * minute, each(nonstop(14), office_hours(14)))
  tries = List.filled_by(hour / gap + 1, retry => 10 * hour + retry * gap)
  dropouts = tries.flat_map(time => List<Time>.filled_by(14, days => days * day + time))
  expect rhythm_around(gap, dropouts, monitoring).beat.period.is_near(F64(day), 1.0)
}

test "a job on weekdays is daily, even if it retries" {
  set_time_limit(120s)
  (weeks, tries) = (each(8, 12), each(1..=3))
  jobs = List.filled_by(5 * weeks, at => (at / 5 * 7 + at % 5) * day + 2 * hour)
  dropouts = jobs.flat_map(time => List<Time>.filled_by(tries, retry => time + retry * 30 * minute))
  chosen = quick_settings(30 * minute, 30 * minute, 5 * minute)
  rhythm = analyze(dropouts, nonstop(7 * weeks), chosen).rhythm() else panic("missed")
  expect rhythm.beat.period.is_near(F64(day), 1.0) and rhythm.repeats.size == jobs.size
}

type Reboots = at_random | by_thirds | nightly | each_morning

// The period of a timer that restarts up to 15 times, and its runs, which have 20 turns or more.
fn rebooted_timer(kind: Reboots, edit rng: Rng) -> (Int, List<List<Time>>) {
  period = match kind {
    :at_random | :by_thirds => rng.between(40 * minute, 3 * hour)
    :nightly => rng.between(31, 68) * minute
    :each_morning => rng.between(31 * minute, 40 * minute)
  }

  var runs = List<List<Time>>(), start = period
  for count in 1..=rng.between(6, 16) {
    turns = match kind {
      :at_random | :by_thirds => rng.between(20, 30)
      :nightly => (day - 1) / period
      :each_morning => 14 * hour / period
    }

    runs.push(List<Time>.filled_by(turns, turn => start + turn * period))
    start = match kind {
      :at_random => start + turns * period + rng.below(period)
      :by_thirds => start + turns * period + rng.between(1, 2) * period / 3
      :nightly | :each_morning => count * day + period
    }
  }

  (period, runs)
}

test "a timer with runs of 20 turns gets its spacing, however often or evenly it restarts" {
  set_time_limit(120s)
  (kind, tick, is_lossy) = (each(Reboots.all), each(1, minute, 5 * minute), each(false, true))
  var rng = random.new(tick + 100 * Int(kind) + 10 * Int(is_lossy) + each(0..3))
  (period, runs) = rebooted_timer(kind, edit rng)
  expiries = runs.flat_map(run => run)
  monitoring = monitored([(0, expiries[expiries.size - 1] + period)])
  trial = Trial(expiries, monitoring, tick, is_lossy, edit rng)
  rhythm = rhythm_around(period, trial.dropouts, monitoring)
  expect rhythm.beat.period.is_near(F64(period), 0.01 * F64(period))

  // One run is red.
  overlooked = trial.overlooked(rhythm)
  expect runs.any(run => not overlooked.any(time => run[0] <= time < run[run.size - 1] + period))
}

// Logs a timer by checks every five minutes, and searches at the resolution that's detected.
fn rhythm_of_busy(expiries: [Time], monitoring: Monitoring) -> Rhythm {
  dropouts = polled(expiries, 5 * minute, 2 * second)
  resolution = polling.apparent_resolution(dropouts, monitoring)
  expect resolution == minute
  analyze(dropouts, monitoring, quick_settings(10 * minute, 30 * minute, resolution)).rhythm()
    else panic("missed")
}

test "a timer keeps its spacing, even if it fills too many ticks for polling to be detected" {
  set_time_limit(120s)
  period = 10 * minute + each(0..10) * 57 * second
  rhythm = rhythm_of_busy(timer(nonstop(1), period), nonstop(1))
  expect rhythm.beat.period.is_near(F64(period), 0.001 * F64(period))
}

test "a busy timer isn't given a multiple, even if its record is too short for it to stand out" {
  set_time_limit(120s)
  (period, monitoring) = (each(700, 750, 800, 850, 950) * second, monitored([(0, 8 * hour)]))
  dropouts = polled(timer(monitoring, period), 5 * minute, 2 * second)
  resolution = polling.apparent_resolution(dropouts, monitoring)
  expect resolution == minute
  rhythm = analyze(dropouts, monitoring, quick_settings(10 * minute, 2 * hour, resolution)).rhythm()
    else panic("missed")
  expect rhythm.beat.period.is_near(F64(period), 0.005 * F64(period))
}

test "a 5m timer that drops the link at half of its ticks isn't given a longer period" {
  set_time_limit(120s)
  var rng = random.new(each(0..6))
  rhythm = rhythm_of_busy(timer(nonstop(1), 5 * minute).filter(_ => rng.below(2) == 0), nonstop(1))
  expect rhythm.beat.period.is_near(F64(5 * minute), 1.0)
}

test "a year at short periods is known to be slow" {
  dropouts = noise(nonstop(365), 8000, 1)
  expect is_slow(dropouts, nonstop(365), quick_settings(10 * minute, day))
  expect not is_slow(dropouts, nonstop(365), quick_settings(6 * hour, day))
}

fn each_minute(days: Int) -> Monitoring {
  monitored(List.filled_by(days * 1440, i => (i * minute, i * minute + 59 * second)))
}

test "a month with a span for each minute is known to be slow, unless polling joins them" {
  monitoring = each_minute(30)
  dropouts = noise(monitoring, 500, 1)
  expect is_slow(dropouts, monitoring, Settings {
    ..quick_settings(10 * minute, day),
    shuffles: 99,
  })

  by_minute = Settings { ..quick_settings(10 * minute, day, minute), shuffles: 99 }
  expect not is_slow(polled(dropouts, minute), monitoring, by_minute)
}

type Burden = days | dropouts | spans | shuffles | trials

test "enough of any one thing makes a quick search slow" {
  burden = each(Burden.all)
  (quick, few) = (quick_settings(10 * minute, day), noise(nonstop(60), 100, 1))
  expect not is_slow(few, nonstop(60), quick)
  expect match burden {
    :days => is_slow(few, nonstop(6000), quick)
    :dropouts => is_slow(timer(nonstop(60), 3 * minute), nonstop(60), quick)
    :spans => is_slow(few, each_minute(60), quick)
    :shuffles => is_slow(few, nonstop(60), Settings { ..quick, shuffles: 9999 })
    :trials => is_slow(few, nonstop(60), quick_settings(second, day))
  }
}

test "too few dropouts have no rhythm" {
  dropouts = timer(nonstop(1), 5 * hour).first_items(each(0..3))
  expect analyze(dropouts, nonstop(1), quick_settings(4 * hour, 12 * hour)).fit is none
}

// A weak timer of 20m 27s. It was announced as 27m 59s, which scores 1.58 to the shuffles' 14.01.
test "a fit that strays from the winning peak isn't announced" {
  set_time_limit(120s)
  ticks = [
    108, 120, 124, 144, 145, 148, 149, 197, 198, 422, 423, 443, 463, 464, 471, 472, 484, 488, 492,
    688, 692, 693, 696, 697, 713, 725, 741, 745, 749, 750,
  ]

  dropouts: List<Time> = ticks.map(tick => tick * 5 * minute)
  found = analyze(dropouts, office_hours(3), quick_settings(10 * minute, 28 * hour, 5 * minute))
  expect found.best_score() > found.score_to_beat()
  expect found.rhythm() is none
}

type Decoy = plain | flapping | bad_days | whole_minutes

fn decoy(kind: Decoy, monitoring: Monitoring, seed: Int) -> List<Time> {
  match kind {
    :plain => noise(monitoring, 40, seed)
    :flapping => flapping(noise(monitoring, 12, seed), 30, 900)
    :bad_days => noise(monitoring, 3, seed).flat_map(t => noise(monitored([(t, t + hour)]), 20, t))
    :whole_minutes => noise(monitoring, 150, seed).map(t => t / minute * minute)
  }
}

// With 19 shuffles, one record in 20 should pass by luck. More than 4 in 20 has a chance of 0.3%.
test "records with no rhythm seldom pass for having one" {
  set_time_limit(120s)
  kind = each(Decoy.all)
  monitoring = if kind == :whole_minutes { monitored([(0, 8 * hour)]) } else { office_hours(4) }
  shortest = if kind == :whole_minutes { 4 * minute } else { 6 * hour }
  var alarms = 0
  for seed in 100..120 {
    dropouts = decoy(kind, monitoring, seed)
    chosen =
      quick_settings(shortest, 6 * shortest, polling.apparent_resolution(dropouts, monitoring))
    if analyze(dropouts, monitoring, Settings { ..chosen, seed: -seed }).fit is not none {
      alarms += 1
    }
  }

  expect alarms <= 4
}

// Random dropouts, as a monitor that checks every `tick` would log them.
fn polled_noise(
  monitoring: Monitoring,
  tick: Int,
  late: Int,
  percent: Int,
  seed: Int,
) -> List<Time> {
  var rng = random.new(seed)
  ticks = List<Time>.filled_by(monitoring.extent().last / tick + 1, number => number * tick)
  polled(ticks.filter(_ => rng.below(100) < percent), tick, late)
}

// Only periods near `suspect` are tried, which is quick, and leaves a bias nowhere to hide. One
// record in 20 should pass by luck, and more than 8 in 40 has a chance of 0.01%.
fn expect_few_alarms(suspect: Int, monitoring: Monitoring, log: fn(Int) -> (List<Time>, Int)) {
  var alarms = 0
  for seed in 100..140 {
    (dropouts, resolution) = log(seed)
    chosen = Settings {
      ..quick_settings(suspect, suspect + suspect / 500, resolution),
      seed: -seed,
    }

    if analyze(dropouts, monitoring, chosen).fit is not none { alarms += 1 }
  }

  expect alarms <= 8
}

// Runs would have to score well over 10.00 to beat the shuffles of a full search.
test "random dropouts that are busier by day seldom pass for a rhythm, or for a timer's runs" {
  set_time_limit(120s)
  (monitoring, tick, count) = (nonstop(7), each(1, 5 * minute), each(40, 300))
  expect_few_alarms(97 * minute, monitoring, seed => {
    dropouts = polled(noise(office_hours(7), count, seed) + noise(monitoring, 10, -seed), tick)
    bursts = quick_settings(10 * minute, day, tick).bursts(dropouts, monitoring)
    expect restarts.best_score(bursts.record()) < 1000
    (dropouts, tick)
  })
}

// Bursts that are this crowded keep to every other tick for a long time, by chance.
test "shuffles have the same chance as the record to pass for a timer that restarts" {
  set_time_limit(120s)
  var with_runs = 0, alarms = 0
  for seed in 100..140 {
    var rng = random.new(-seed)
    chosen = Settings { ..quick_settings(10 * minute, hour, minute), seed }
    dropouts = shuffles.scatter(140, monitored([(0, 5 * hour - 1)]), 2 * minute, minute, edit rng)
    bursts = chosen.bursts(polled(dropouts, minute), monitored([(minute, 5 * hour)]))
    score = restarts.best_score(bursts.record())
    with_runs += Int(score > 0)
    alarms += Int(restart_scores(bursts, chosen).all(other => score > other))
  }

  expect with_runs >= 20 and alarms <= 8
}

test "polling passes for a rhythm no more often than luck allows, however late the stamps" {
  set_time_limit(120s)
  (tick, late) = (each(minute, 5 * minute), each(0, second, 5 * second))
  monitoring = monitored([(0, 1000 * tick)])
  expect_few_alarms(each(4, 10) * tick, monitoring, seed => {
    dropouts = polled_noise(monitoring, tick, late, 18, seed)
    (dropouts, polling.apparent_resolution(dropouts, monitoring))
  })
}

test "polling seldom passes for a rhythm if the spans only have a few ticks each" {
  set_time_limit(120s)
  (tick, late) = (each(minute, 5 * minute), each(0, second))
  half_ticks = each(3, 4, 5)
  spans = List.filled_by(600, i => (10 * i * tick, 10 * i * tick + half_ticks * tick / 2))
  expect_few_alarms(10 * tick, monitored(spans), seed => {
    (polled_noise(monitored(spans), tick, late, 20, seed), tick)
  })
}

test "polling seldom passes for a rhythm if the ticks on the spans' edges often go unrecorded" {
  set_time_limit(120s)
  monitoring = monitored(List.filled_by(600, i => (10 * i * minute, (10 * i + 2) * minute)))
  (edge, lost_tenths) = (each(0, 2 * minute), each(5, 10))
  expect_few_alarms(10 * minute, monitoring, seed => {
    var rng = random.new(seed * 7)
    dropouts = polled_noise(monitoring, minute, 0, 20, seed)
    (dropouts.filter(t => t % (10 * minute) != edge or rng.below(10) >= lost_tenths), minute)
  })
}

test "polling seldom passes for a rhythm if nearly every tick has a dropout, given the resolution" {
  set_time_limit(120s)
  monitoring = nonstop(5)
  expect_few_alarms(each(25, 45) * minute, monitoring, seed => {
    (polled_noise(monitoring, 5 * minute, 0, 90, seed), 5 * minute)
  })
}
