// A record as it's searched at one resolution, with one time for each burst of dropouts.
import ./beat { Record }
import ./monitoring { Monitoring, Time }
import ./polling { Log }
import ./shuffles

// The `starts` are at least `gap` apart.
pub data Bursts { log: Log, starts: List<Time>, gap: Int, resolution: Int }

pub fn Bursts.new(dropouts: [Time], monitoring: Monitoring, resolution: Int, quiet: Int) -> Bursts {
  log = Log(dropouts, monitoring, resolution)
  gap = log.burst_gap(quiet)
  starts = shuffles.burst_starts(log.dropouts, log.monitoring, gap)
  Bursts { log, starts, gap, resolution }
}

pub fn Bursts.record(self) -> Record {
  Record {
    times: @starts,
    monitoring: @log.monitoring,
    resolution: max(@resolution, 1000),
    tick: @log.tick,
  }
}
