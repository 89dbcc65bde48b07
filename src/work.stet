// Estimates how long a search will take, so that a slow one can be warned of.
import ./folding { Search }
import ./monitoring { Monitoring, Time }
import ./settings { Settings }

// Roughly how many steps it takes to analyze the record.
pub fn steps(dropouts: [Time], monitoring: Monitoring, settings: Settings) -> F64 {
  bursts = settings.bursts(dropouts, monitoring)
  search = Search { monitoring: bursts.log.monitoring, range: settings.range }
  search.work(settings.shuffles, bursts.starts.size)
}

// This many take about 20 seconds on four cores.
pub const slow_steps = 5e10

pub fn is_slow(dropouts: [Time], monitoring: Monitoring, settings: Settings) -> Bool {
  steps(dropouts, monitoring, settings) > slow_steps
}
