import ./samples { hour, minute, monitored }

test "a repeat is the first stamp of its tick, and the margin reaches it" {
  monitoring = monitored([(0, hour)])
  log = Log([604_000, 600_000, 1_204_000, 1_500_000, 1_802_000], monitoring, minute)
  times: List<Time> = [602_000, 1_202_000, 1_502_000, 1_802_000]
  record = Record { times, monitoring: log.monitoring, resolution: minute, tick: minute }

  // Each tick is 29s after it's due, which is just inside the window.
  rhythm = Rhythm.of(Beat { anchor: -27_000.0, period: 600_000.0, columns: 10 }, record, log)
  expect rhythm.times() == [600_000, 1_204_000, 1_802_000]
  expect rhythm.margin() == 31_000.0
}

test "a tie with a shuffle loses" {
  beat = Beat { anchor: 0.0, period: 100.0, columns: 10 }
  log = Log([0, 100, 200], monitored([(0, 299)]), 1)
  record = Record { times: log.dropouts, monitoring: log.monitoring, resolution: 1 }
  rhythm = Rhythm.of(beat, record, log)
  expect rhythm.beats([0, rhythm.score - 1])
  expect not rhythm.beats([0, rhythm.score])
}
