import ./samples { minute, monitored, noise, nonstop, second, timer }

test "a tally counts each window once, and only those that were monitored" {
  monitoring = monitored([(0, 98), (101, 249), (400, 449)])
  record = Record { times: [2, 97, 102, 150, 151, 404], monitoring, resolution: 1 }
  beat = Beat { anchor: 0.0, period: 100.0, columns: 10 }
  tally = record.tally(beat)
  expect tally.turns() == [0, 1, 4]
  expect tally.hits.map(hit => hit.time) == [2, 97, 404]
  expect record.monitored_turns(beat) == [(0, 2), (2, 3), (4, 5)]
  expect (tally.contrast.hits, tally.contrast.cells, tally.contrast.other_hits) == (3, 4, 1)

  // 298 ms were monitored, and the windows have 5, 8, 10 and 5 of them.
  expect (tally.contrast.other_cells - 27.0).abs() < 1e-9
}

test "polishing finds the period and the jitter from a rough start" (seed: u8) {
  monitoring = nonstop(5)
  period = 97 * minute + Int(seed)
  times = (timer(monitoring, period, 10 * second) + noise(monitoring, 70, seed)).sorted()
  rough = Beat { anchor: F64(period / 3 - minute), period: F64(period + 2 * second), columns: 32 }
  beat = Record { times, monitoring, resolution: second }.polish(rough)
  expect (beat.period - F64(period)).abs() < 100.0
  expect F64(7 * second) < beat.window() < F64(20 * second)
}

test "a tally agrees with a look through each turn's window" (times: List<u8>, gap: u8, due: i8) {
  monitoring = monitored([(-20, Int(gap) / 2), (Int(gap), 300)])
  (period, columns) = (each(8, 24), each(2, 4))
  seen = times
    .filter_map(time => Time.of(time))
    .sorted()
    .filter(time => { monitoring.reading_at(time) is not none })

  // The windows' edges fall between milliseconds, where rounding can't matter.
  beat = Beat { anchor: F64(due) - 0.5, period: F64(period), columns }
  var hits = List<Hit>(), chances = 0
  for turn in -60..60 {
    window =
      List<Time>.filled_by(period / columns, i => due + turn * period - period / columns / 2 + i)
    if window.any(time => monitoring.reading_at(time) is not none) { chances += 1 }
    if window.first_where(time => seen.has(time)) is some(time) { hits.push(Hit { turn, time }) }
  }

  tally = Record { times: seen, monitoring, resolution: 1 }.tally(beat)
  expect tally.hits == hits and tally.contrast.cells == chances
}
