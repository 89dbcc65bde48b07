// Puts made-up logs through the whole search, for the tests of what it finds.
import random { Rng }
import ./analysis { analyze }
import ./monitoring { Monitoring, Time }
import ./polling
import ./rhythm { Rhythm }
import ./samples { minute, noise, polled, quick_settings, second }
import ./settings { Settings }

// How a timer's expiries get into a log. Each drops the link up to `jitter` late, is seen at the
// next `tick`, and is stamped up to `late` after that.
pub data Logger { jitter: Int = 20 * second, tick: Int = 1, late: Int = 0, loss: Loss? = none }

// One expiry in `per_miss` is missed, and another dropout is added for every `per_other` of them.
pub data Loss { per_miss: Int, per_other: Int }

// A fifth of the repeats are missed, and as many other dropouts are added.
pub const a_fifth = Loss { per_miss: 5, per_other: 5 }

// A timer's log, with the expiries that dropped the link and the other dropouts that went into it.
pub data Trial { dropouts: List<Time>, repeats: List<Time>, others: List<Time>, tick: Int }

pub fn Logger.log(self, expiries: [Time], monitoring: Monitoring, edit rng: Rng) -> Trial {
  kept = expiries.filter(_ => @loss.map(loss => rng.below(loss.per_miss) > 0) else true)
  repeats: List<Time> = kept.map(time => time + rng.between(0, @jitter))
  count = @loss.map(loss => expiries.size / loss.per_other) else 0
  others = noise(monitoring, count, rng.below(1000))
  Trial { dropouts: polled(repeats + others, @tick, @late), repeats, others, tick: @tick }
}

// The repeats that aren't red, though no other dropout can have started their bursts. The stamps
// have to be on their ticks.
pub fn Trial.overlooked(self, rhythm: Rhythm) -> List<Time> {
  red = Set.of(rhythm.times())
  @repeats.filter(time => {
    not red.has(time.round_up(@tick))
      and not @others.any(other => 0 <= time - other < 2 * minute + @tick)
  })
}

// Searches a few periods around the timer's.
pub fn rhythm_around(period: Int, dropouts: [Time], monitoring: Monitoring) -> Rhythm {
  resolution = polling.apparent_resolution(dropouts, monitoring)
  analyze(dropouts, monitoring, quick_settings(period * 9 / 10, period * 11 / 10, resolution))
      .rhythm()
    else panic("missed")
}

// Only periods near `suspect` are tried, which is quick, and leaves a bias nowhere to hide. One
// record in 20 should pass by luck, and more than 8 in 40 has a chance of 0.01%.
pub fn expect_few_alarms(suspect: Int, monitoring: Monitoring, log: fn(Int) -> (List<Time>, Int)) {
  var alarms = 0
  for seed in 100..140 {
    (dropouts, resolution) = log(seed)
    chosen = Settings {
      ..quick_settings(suspect, suspect + suspect / 500, resolution),
      seed: -seed,
    }

    if analyze(dropouts, monitoring, chosen).fit is not none { alarms += 1 }
  }

  expect alarms <= 8
}
