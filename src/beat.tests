import ./samples { minute, monitored, noise, nonstop, second, timer }

test "a tally counts each window once, and only those that were monitored" {
  monitoring = monitored([(0, 98), (101, 249), (400, 449)])
  record = Record { times: [2, 97, 102, 150, 151, 404], monitoring, resolution: 1 }
  beat = Beat { anchor: 0.0, period: 100.0, columns: 10 }
  tally = record.tally(beat)
  expect tally.turns() == [0, 1, 4]
  expect tally.hits.map(hit => hit.time) == [2, 97, 404]
  expect record.monitored_turns(beat) == [(0, 2), (2, 3), (4, 5)]
  expect (tally.contrast.hits, tally.contrast.cells, tally.contrast.other_hits) == (3, 4, 1)

  // 298 ms were monitored, and the windows have 5, 8, 10 and 5 of them.
  expect (tally.contrast.other_cells - 27.0).abs() < 1e-9
}

test "polishing finds the period and the jitter from a rough start" (seed: u8) {
  monitoring = nonstop(5)
  period = 97 * minute + Int(seed)
  times = (timer(monitoring, period, 10 * second) + noise(monitoring, 70, seed)).sorted()
  rough = Beat { anchor: F64(period / 3 - minute), period: F64(period + 2 * second), columns: 32 }
  beat = Record { times, monitoring, resolution: second }.polish(rough)
  expect (beat.period - F64(period)).abs() < 100.0
  expect F64(7 * second) < beat.window() < F64(20 * second)
}
