// How a record is to be searched, once the defaults are filled in.
import ./bursts { Bursts }
import ./folding { Range }
import ./monitoring { Monitoring, Time }
import ./polling

// With fewer than 19, more than one random record in 20 would beat them all.
pub type ShuffleCount = Int where 19 <= it <= 100_000

// Lengths of time are in milliseconds.
pub data Settings { range: Range, burst: Int, resolution: Int, shuffles: ShuffleCount, seed: Int }

// Dropouts that are closer than this count as one. It stays well below the periods that are tried,
// or their repeats would merge too. So would those of a timer that's a little longer than `burst`,
// since they can be logged up to a tick closer than they were.
pub fn Settings.burst_gap(self) -> Int {
  in_ticks = if @burst < 2 * @resolution { @burst } else { @burst - @burst % @resolution }
  min(in_ticks, @range.shortest / 4)
}

// For a monitor that checks every five minutes.
pub fn Settings.at_five_minutes(self) -> Settings {
  Settings { ..self, resolution: polling.five_minutes }
}

pub fn Settings.bursts(self, dropouts: [Time], monitoring: Monitoring) -> Bursts {
  Bursts(dropouts, monitoring, @resolution, @burst_gap())
}
