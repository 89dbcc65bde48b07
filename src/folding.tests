import ./samples { day, hour, minute, monitored, noise, nonstop, office_hours, timer }

fn top(curve: [Peak?]) -> Peak? { curve.filter_map(peak => peak).max_by(peak => peak.score) }

test "the curve is highest at a timer's period, with the column on its expiries" {
  monitoring = nonstop(3)
  search = Search { monitoring, range: Range { shortest: hour, longest: day } }
  times = (timer(monitoring, 197 * minute, minute) + noise(monitoring, 15, 1)).sorted()
  peak = top(search.curve(times)) else panic("something scores")
  expect peak.period.is_near(F64(197 * minute), 0.001 * peak.period)
  expect (peak.center - F64(197 * minute / 3)).abs() < F64(4 * minute)
}

test "a record scores the same as a shuffle with the same times" (seed: u8, count: u8) {
  monitoring = office_hours(2)
  search = Search { monitoring, range: Range { shortest: 4 * hour, longest: 16 * hour } }
  times = noise(monitoring, count % 32, seed)
  expect search.best_scores([times, []]) == [score_of(top(search.curve(times))), 0]
}

test "only a period of under four ticks is folded into two columns" {
  (ticks, columns) = each((2, 2), (5, 4))
  period = ticks * hour
  range = Range { shortest: period, longest: period }
  search = Search { monitoring: nonstop(10), range, resolution: hour }
  first_halves = noise(nonstop(10), 100, 1).filter(time => time % period < period / 2)
  expect top(search.curve(first_halves))?.columns == columns
}

test "a range of one period has a trial" {
  monitoring = nonstop(2)
  search = Search { monitoring, range: Range { shortest: 197 * minute, longest: 197 * minute } }
  expect top(search.curve(timer(monitoring, 197 * minute))) is not none
}

test "a grid's counts match a walk through each millisecond" (
  pairs: List<(u8, u8)>,
  cells: u8,
  seed: u8,
) {
  var spans: List<(Int, Int)> = [(0, 0), (511, 511)]
  for (start, length) in pairs { spans.push((Int(start), Int(start) + length)) }
  monitoring = monitored(spans)
  grid = Grid { start: 0, cells_per_ms: F64(Int(cells) + 1) / 512.0, shift: each(0.0, 0.5) }
  times = noise(monitoring, 20, seed)
  watched = List.filled_by(512, t => t).filter(t => monitoring.reading_at(t) is not none)
  (hits, exposure) = (grid.hits(times), grid.exposure(monitoring))

  for columns in column_counts {
    var hit = List.filled(columns, Set<Int>()), touched = List.filled(columns, Set<Int>())
    var shares = List.filled(columns, 0.0)
    for time in times { hit[grid.cell(time) % columns].add(grid.cell(time)) }
    for time in watched {
      cell = grid.cell(time)
      touched[cell % columns].add(cell)

      // A cell's edge may fall inside the millisecond, which still counts for the cell it began in.
      shares[cell % columns] += grid.cells_per_ms
    }

    for column in 0..columns {
      expect hits[columns + column] == hit[column].size
      expect exposure.cells[columns + column] == touched[column].size
      rounding = F64(touched[column].size) * grid.cells_per_ms + 1e-9
      others = F64(watched.size) * grid.cells_per_ms - shares[column]
      expect (exposure.other_cells[columns + column] - others).abs() <= rounding
    }
  }
}
