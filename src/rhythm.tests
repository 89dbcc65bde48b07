import ./samples { hour, minute, monitored }

test "a repeat is the first stamp of its tick, and the margin reaches it" {
  monitoring = monitored([(0, hour)])
  bursts = Bursts([604_000, 600_000, 1_204_000, 1_500_000, 1_802_000], monitoring, minute, 0)

  // Each tick is 29s after it's due, which is just inside the window.
  rhythm = Rhythm.of(Beat { anchor: -27_000.0, period: 600_000.0, columns: 10 }, bursts)
  expect rhythm.times() == [600_000, 1_204_000, 1_802_000]
  expect rhythm.margin() == 31_000.0
}

test "a tie with a shuffle loses" {
  beat = Beat { anchor: 0.0, period: 100.0, columns: 10 }
  bursts = Bursts([0, 100, 200], monitored([(0, 299)]), 1, 0)
  rhythm = Rhythm.of(beat, bursts)
  expect rhythm.beats([0, rhythm.score - 1])
  expect not rhythm.beats([0, rhythm.score])
}
