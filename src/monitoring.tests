import ./samples { monitored }

test "spans are sorted, and joined if they overlap or touch" {
  monitoring = monitored([(50, 60), (0, 10), (11, 20), (2, 5), (55, 70)])
  expect monitoring.spans == [Span { first: 0, last: 20 }, Span { first: 50, last: 70 }]
  expect monitoring.total == 42
  expect monitoring.extent() == Span { first: 0, last: 70 }
}

expect Monitoring.of([]) is none
expect monitored([(0, 10), (20, 30)]).count_strays([-1, 0, 10, 15, 15, 30]) == 3

test "the monitored clock counts each monitored moment once" (start: i8, others: List<(i8, u8)>) {
  var pairs: List<(Int, Int)> = [(Int(start), Int(start))]
  for (first, length) in others { pairs.push((Int(first), Int(first) + Int(length % 32))) }
  monitoring = monitored(pairs)

  var reading = 0
  for time in -130..170 {
    if pairs.any(((first, last)) => first <= time <= last) {
      expect monitoring.reading_at(time) == reading
      expect monitoring.time_at(reading) == time
      reading += 1
    } else {
      expect monitoring.reading_at(time) is none
    }
  }

  expect monitoring.total == reading
}
