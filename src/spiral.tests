import ./samples { day, monitored }

const hundred = Beat { anchor: 0.0, period: 100.0, columns: 10 }

test "time runs clockwise from the top, and outward" {
  spiral = Spiral.new(hundred, [], monitored([(0, 399)]))
  places = [0, 25, 100, 350].map(time => {
    spiral.polar(spiral.turns_at(time), spiral.radius(spiral.turns_at(time))).pair()
  })

  expect places == ["470 472", "565.75 550", "470 401", "470 876.5"]
}

test "repeats are picked out and painted last, but only for a rhythm" {
  monitoring = monitored([(0, 399)])
  dropouts: List<Time> = [102, 500, 150, 150, 102]
  expect marks(dropouts, monitoring, [102]).map(mark => "{mark.time} {mark.kind.name}")
    == ["150 other", "150 other", "102 other", "500 stray", "102 repeat"]
  expect marks(dropouts, monitoring, []).count(mark => mark.kind == :other) == 4
}

test "each dropout has one dot, inside the rim" (dropouts: List<Time>) {
  monitoring = monitored([(0, 150), (300, 399)])
  spiral = Spiral.new(hundred, dropouts, monitoring)
  expect spiral.draw(dropouts, monitoring, dropouts.first_items(1), none).text().count("<circle")
    == dropouts.size
  for time in dropouts {
    expect full_size.inner
      <= spiral.radius(spiral.turns_at(spiral.squeeze(time)))
      <= full_size.outer + 0.01
  }
}

fn Spiral.distance(self, time: Time) -> F64 {
  at = @place(time)
  (at.x - full_size.center.x).hypot(at.y - full_size.center.y)
}

test "a dropout that's stamped 1970 leaves room to see a week in 2026" {
  start = 1_772_409_600_000
  monitoring = monitored([(start, start + 2 * day), (start + 4 * day, start + 7 * day)])
  spiral = Spiral.new(Beat { ..hundred, period: 19_000_000.0 }, [0], monitoring)
  expect spiral.distance(start + 4 * day) - spiral.distance(start + 2 * day) > 40.0
}

test "wherever the dropouts are, the spans get half of the spiral, and time runs outward" (
  dropouts: List<Time>,
  start: i32,
  length: u32,
) {
  (first, last) = (Int(start), Int(start) + 2000 + length)
  spiral = Spiral.new(hundred, dropouts, monitored([(first, last)]))
  expect spiral.distance(last) - spiral.distance(first)
    > 0.499 * (full_size.outer - full_size.inner)

  distances = (dropouts + [first, last]).sorted().map(time => spiral.distance(time))
  for at, distance in distances {
    inside = if at == 0 { full_size.inner } else { distances[at - 1] }
    expect inside - 0.001 <= distance <= full_size.outer + 0.001
  }
}

test "a spiral keeps to the frame that it's given" {
  frame = Frame { center: Point { x: 50.0, y: 60.0 }, inner: 10.0, outer: 30.0 }
  spiral = Spiral.new(hundred, [], monitored([(0, 399)]), frame)
  expect [0, 250].map(time => spiral.place(time).pair()) == ["50 50", "50 82.5"]
}
